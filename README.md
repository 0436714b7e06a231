# scorecard

A Stet package that rolls scores up a tree of weights, caps and drop-the-lowest rules.
