# Notes

## Open questions
SPEC.md leaves this open. It has the answer that the package gives today.

- **Should the other Latin letters have plain forms too?** Those with neither an accent nor a stroke, such as `ı`, `þ`, `ə`, `ŋ`, `ɓ` and `ﬁ`, still end a word, so `/srv/Yazılım/` is named `yaz`. Each would be one more entry in `plain_letters`, in core/spelling.stet.

## Rules that must always hold
1. Every form that I get back expands to exactly the identifier that I gave, with its accents and escapes as I wrote them.
2. An identifier that wasn't shortened is never read as a short form, whatever labels are declared.
3. The labels that I had agreed on still mean what they meant.
4. A new prefix ends at an allowed boundary, and I get no more of them than my limit.
5. Every new prefix pays for its declaration: without it, the total would be longer.
6. No other choice of candidates within my limit would save more text, with the labels that they were given. A candidate is a longest beginning that some identifiers share, cut back to a boundary.
7. No input makes a call panic or run forever.
8. A segment gives the same words whether its accents are joined, separate or validly escaped.

## Other rules
- The total length is the UTF-8 bytes of every form, repeats included, plus those of the declarations. An agreed prefix is declared whether or not it's used, so using it costs nothing.
- An allowed boundary is the point just after `/`, `#` or `:`, unless the caller names other characters. Agreed prefixes may end anywhere.
- A short form is `label:remainder`. An unshortened identifier is put in `<` and `>` if it has a colon or begins with `<`, and is otherwise left alone.
- Only the longest shared beginnings are candidates, even where a shorter one would save more. With 9 links in `…/atlas/issues/` and 12 in `…/beacon/issues/`, I get `issues_atlas` and `issues`, though `atlas = …/atlas/` would make the total 14 bytes shorter.
- Candidates are named before the choice, and not again after it. So I can get `users_2026` and `users_2027` while `users` goes unused.
- A namespace that has an agreed label never gets a new one, even if that would be shorter.
- An agreed label may be empty. Two may share a namespace, and then the shorter is written, or the first if they tie. An agreed prefix that's repeated exactly is declared once.
- A prefix is only used where it makes the form strictly shorter. A remainder may be empty, as in `people:`.
- A new label is the first word that begins with three letters in the last segment that has one, or else the nearest word that begins with a letter, or else `web` or `ns`. Words are runs of plain letters and digits, in lower case, read as README.md says. One of more than 8 is cut to 4, and fillers such as `www`, `api` and `com` are skipped.
- A letter with a separate accent isn't a hex digit, just as the joined letter isn't. So `100%2ème` has no escape in either spelling, which keeps rule 8.
- If candidates want the same label, the one that would save the most with it, as the only new prefix, gets it, even if it isn't then picked. The others add another of their words, or as a last resort a number.
- A new label has at most 19 bytes: a lower-case letter, and then letters, digits and underscores.
- A new label is never the scheme of one of the identifiers, in any case. Any other scheme, such as `file` or `data`, may be a label.
- The order of the identifiers doesn't affect which prefixes are chosen. New prefixes are listed in order of their namespaces.
