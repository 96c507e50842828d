# Notes

## Open questions
- **When are two balloons on the same row?** SPEC.md says "top-to-bottom, left-to-right" and gives no tolerance. Here the higher top edge is read first, however small the difference, and left edges only settle a tie. So a right-hand balloon that starts 1 mm too high flags its panel.
- **Which lettering font?** None is named, so text is measured with Helvetica's widths. A house font that runs wider needs a larger type size here to make up for it.

## Rules that must always hold
1. No word is ever dropped or cut off to make a fit. A line that's too long is kept whole, and flagged.
2. Automatic growth never covers a face or leaves the panel.
3. A panel is flagged whenever its balloons' top-to-bottom, left-to-right order differs from the script, and growth never changes that order.
4. When a line is said to fit, all of it is inside its oval, and a line that's cut to its budget does fit.
5. Adjusting one translation never changes another language.
6. Saved work is never lost to a crash, a second copy of the program or a file that it can't read.
