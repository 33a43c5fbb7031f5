// Sets inspection chances so that cutting corners pays as little as possible anywhere, and draws
// daily assignments with exactly those chances.

pub module

import ./fraction

pub type Fraction = fraction.Fraction
