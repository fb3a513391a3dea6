// What the scripts build their rankings from.

pub fn up_to(count: Size) -> List<Int> { List.filled_by(count, item => item) }
