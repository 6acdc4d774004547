// The words of one text from `start` up to, but not including, `end`. Positions count from 0.
pub data Span { start: Size, end: Size } where start <= end

pub fn Span.length(self) -> Size { @end - @start }
