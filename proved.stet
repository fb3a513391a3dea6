// Generic code is only proved for the types that it's used with, so this uses the usual two.

import ./popular { Outcome }

pub fn assign_numbers(rankings: [List<Int>]) -> Outcome<Int> { popular.assign(rankings) }
pub fn assign_names(rankings: [List<Text>]) -> Outcome<Text> { popular.assign(rankings) }
