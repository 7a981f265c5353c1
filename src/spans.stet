// Minutes, instants and spans of time.

pub type Minutes = u32

// Whole minutes since the start of 1970 in UTC. The range holds any Moment.
pub type Instant = Int where -10_000_000_000 <= it <= 10_000_000_000

pub data Span { start: Instant, end: Instant } where start < end

pub fn Span.minutes(self) -> Size { @end - @start }

pub fn Span.overlaps(self, other: Span) -> Bool { @start < other.end and other.start < @end }

// A `pub` method would be offered to the library's users.
internal fn Span.contains(self, other: Span) -> Bool { @start <= other.start and other.end <= @end }

pub spec fn is_clear_of(spans: [Span], shift: Span) -> Bool {
  every span in spans { span.end <= shift.start or shift.end <= span.start }
}
