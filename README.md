# punctuate
A Stet package that adds commas, periods and question marks to a stream of bare words.
