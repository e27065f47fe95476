Good morning. Did you sleep well? Yes, I slept very well. Did you hear the storm? No, I heard nothing at all.
The wind took down a tree, but the road is open. The ferry was late, but it is running now.
Can we still get across today? Yes, we can take the noon boat. We should leave soon, because the queue is long.
Did you pack the tickets? Yes, they are in the blue bag. Can you carry the other one? Of course, I have a free hand.
Where did you leave the car? It is behind the bakery. Where is the key? It is in my coat.
The bakery is closed, but the market is open. We can buy lunch there, because the boat has no kitchen.
Is the sea calm now? No, it is still a little rough. Is the dog coming with us? Yes, he loves the boat.
I called the hotel last night. They have a room for us, but it is small. We can walk there from the pier.
What time do we get back? We get back on Sunday evening. What should I bring? You should bring a warm coat.
Well, I think we are ready. Thank you for the help.
