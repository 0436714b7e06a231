// Rolls scores up a tree of weights, caps and drop-the-lowest rules, in exact fractions.

pub module

part parts/outline, parts/problem

import ./fraction { Amount, Fraction }
