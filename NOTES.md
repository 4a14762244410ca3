# Notes

## Open questions about the spec
- **The spec gives no file formats.** The ones in README.md were made up for this program.
- **Do speaker notes repeat on continuations?** Here they don't. They go on the first slide, since only titles may repeat.
- **Can text be decoration?** Here it's never thrown away. An old slide number is reported as decoration, and is still listed as unplaced in the new deck.
- **May a paragraph be split between slides?** Here it's the smallest piece of text, so one that's too long for every slot is unplaced.

## Rules that must always hold
1. Every piece of my text is placed once, word for word, or listed as unplaced. Only a title is repeated, and only on its own slide's continuations.
2. A picture and its caption are on the same slide, or are unplaced together.
3. No slot gets more lines than it holds.
4. My speaker notes stay with their slide, and my slides stay in order.
5. No picture or shape disappears without my being told.
6. My original files are never overwritten.
