// How a language is lettered, at whatever size.

// The distance from one line to the next, as a multiple of the type size.
pub type Multiple = Decimal(2)
pub type LineSpacing = Multiple where 1 <= it <= 2

pub data Typography { line_spacing: LineSpacing = 1.2 }

// Returns the line spacing in the font's units.
pub fn Typography.line_height(self) -> Int { 10 * @line_spacing.units }
