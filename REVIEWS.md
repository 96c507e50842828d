# Reviews

## 2027-01-07, of 4db47f9

### What was tried
All of it was run through the built program, on a terminal.
- **Dividing words:** the ticket's texts in its 24 × 12 oval, split accents, doubled marks, and a font with no hyphen. A marked text of 2,000 words exported in a second.
- **Budgets:** about 240,000 drawn pages with marked words, overlapping panels, capitals and drawn fonts. Lines were cut at their budgets or at earlier words, all at once or only some. Every cut line fitted, no other balloon stopped fitting, and every word joined up again. In the drawn fonts, each fitting line was inside its oval by separate arithmetic.
- **Sheets:** formulas, control characters and line breaks there and back, files cut short, odd columns, and sheets coming back in different orders.
- **Files:** real fonts, whole and cut short, a damaged comic.json, links, a second copy, a folder that's moved while in use, SIGTERM and SIGHUP.
- **The screen:** 24 runs of 3,000 random keys, sizes from 1 × 1 up, a paste, and clicks behind the editor. Nothing panicked.

### Bugs
Each starts from a comic in en with one blank balloon.

**1. The translation of an old original is taken with no warning, if that original was imported.**
1. Import `page,panel,balloon,en` / `1,1,1,Give me the oars.` with `i`.
2. In the editor, reword the original to "Keep the oars."
3. Import `page,panel,balloon,en,de` / `1,1,1,Give me the oars.,Gib mir die Ruder.` with `i`.

The row should be reported and left out, as NOTES.md says of any row whose "original differs from the balloon's". The program says "1 text has changed. Languages added: de." and reports nothing. The balloon now says "Keep the oars." in English and the opposite in German. `I` takes the row too. The same row is rightly left out if the first original was typed, or if a sheet with the new original happened to come back first.

**2. An import replaces the assistant's own wording without reporting it, once another translator's sheet has come back.**
1. Import `page,panel,balloon,en,de,fr` / `1,1,1,Give me the oars.,Gib mir sofort die Ruder.,` with `i`.
2. In the editor, shorten the German to "Ruder her!", and export.
3. Fill in only the French cell of export/script.csv, and import that with `i`.
4. Import the sheet of step 1 with its German changed to "Gib mir bitte sofort die Ruder.", by `i` or `I`.

It should say "Row 2 replaces your own wording in de: “Ruder her!”", as it does without step 3. README.md says that both keys "report any wording of yours that they replace". The program says only "1 text has changed.", and her wording is gone from the balloon.

**3. A Vietnamese tone mark makes ơ and ư narrower in Helvetica (small).** In a 40 × 6 oval at 7 points with growth off, "Người thường được thưởng" is said to fit. "Ngươi thương đươc thương", the same letters without their tone marks, is too long there, and even in 41 × 6. An accent can't make these letters narrower, so both should get the same answer.

### For the owner to decide
Each of these was seen. Most are gaps that README.md or NOTES.md already names.
- **Should marking a word in the original count as rewording it?** After a typed "The lighthouse!" becomes "The light|house!", its row in a sheet that's already out is refused: "its original isn't what that balloon says". The two look the same in a sheet. Mending bug 1 would bring this to imported originals too.
- **Should the screen say when a missing hyphen is why a line is too long?** In a font with no hyphen and every character 0.55 of the type size, "Leuchtturm|wärter|gehilfe!" in a 20 × 10 oval and a 30 × 40 panel grows to 30 × 25, and is still too long. No word is named and nothing is said to be missing. With a hyphen, it fits in 26 × 11.
- **May a new blank balloon take a reworded neighbor's row?** With a blank balloon put in ahead of "Give me those oars.", the row for "Give me the oars." fills the blank one in both languages, with no report.
- **Should `i` report a translator's going back to the last imported wording?** Import "Hallo", type "Tag", and import "Hallo" again. "Tag" stays, with no report.
- **Should a sheet that's cut short be questioned?** One that ends in its last column, as in `1,1,1,Hal`, is taken as "Hal". Cuts in an earlier column or inside quotes were refused.
- **Should a column such as `max` or `to-do` become a language?** Each does, though the import says so.
- **Should a tail's edge count?** A 40 × 32 balloon's tail lies about 1.7 mm over a face that its middle line misses by 1 mm, with no flag.
- **Should a save notice that comic.json was replaced?** If another program, such as one that syncs folders, replaces it while the comic is open, the next change overwrites it with no warning.
- **Is a lone soft hyphen a text?** A balloon that holds nothing else prints empty and isn't flagged, while one with only a zero-width space gets `no_text`.
