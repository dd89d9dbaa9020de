// A range of positions in a list, such as the switches of one controller.

pub data Span { start: Size, end: Size } where start <= end

pub fn Span.size(self) -> Size { @end - @start }

pub fn Span.is_empty(self) -> Bool { @start == @end }

pub spec fn Span.has(self, at: Int) -> Bool { @start <= at < @end }
