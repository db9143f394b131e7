// Sets of integers that repeat, such as every third number after ten.

pub module
