# Notes

## Open questions
Each has the answer that the package gives today.

- **Should a long number be cut like any other word?** It is. So if `orders` is taken, `/orders/100000123/` gets `orders_1000`. That number is the start of one in the path, but a reader could take it for order 1000.

## Rules that must always hold
1. Every form that I get back expands to exactly the identifier that I gave, with its accents and escapes as I wrote them.
2. An identifier that wasn't shortened is never read as a short form, whatever labels are declared.
3. The labels that I had agreed on still mean what they meant.
4. A new prefix, catalogued or made up, ends at an allowed boundary, and I get no more of them than my limit.
5. Every new prefix pays for its declaration: without it, the total would be longer. A total counts each form as it's really written.
6. No other choice of candidates within my limit would save more text, with the labels that they were given. A candidate is a longest beginning that some identifiers share, cut back to a boundary, or a catalogued namespace that ends at one.
7. No input makes a call panic or run forever.
8. A segment gives the same words whether its accents are joined, separate or validly escaped, for every accent.
9. A label from my catalogue never means anything else in a report, unless I agreed on that other meaning myself.
10. A catalogue followed by its report's new prefixes is a valid catalogue.
11. An address in brackets, from one of my earlier reports, still expands as it did.
12. A made-up label never equals an agreed or catalogued one, in any ASCII case.
13. A form that begins with `http://` or `https://` is always that address, whatever labels are declared, even if an earlier report meant it as a short form.

## Other rules
- The total length is the UTF-8 bytes of every form, repeats included, plus those of the declarations. An agreed prefix is declared whether or not it's used, so using it costs nothing.
- An allowed boundary is the point just after `/`, `#` or `:`, unless the caller names other characters. Agreed prefixes may end anywhere.
- A short form is `label:remainder`. An unshortened web address, which is whatever begins with `http://` or `https://` in lower case, is written as it is and expands to itself. Any other unshortened identifier is put in `<` and `>` if it has a colon or begins with `<`, and is otherwise left alone.
- `http` and `https` may be agreed or catalogued labels, but are never written before a remainder that begins with `//`. Such an identifier gets its next shortest form, which may use another label for the same namespace, and doesn't help that prefix to pay.
- Outside the catalogue, only the longest shared beginnings are candidates, even where a shorter one would save more. With 9 links in `…/atlas/issues/` and 12 in `…/beacon/issues/`, I get `issues_atlas` and `issues`, though `atlas = …/atlas/` would make the total 14 bytes shorter.
- Candidates are named before the choice, and not again after it. So I can get `users_2026` and `users_2027` while `users` goes unused.
- A namespace that has an agreed label never gets a new one, even if that would be shorter, or is in the catalogue.
- A catalogued candidate gets the first of its catalogue labels that's free, exactly as I wrote it. A label isn't free if it's exactly an agreed label, or is an identifier's scheme in any ASCII case. If that label doesn't pay, no other is tried. Only if none is free does the candidate get a made-up label.
- A catalogued candidate counts toward the limit, competes on total length alone and is listed with the other new prefixes. No other entry is ever added.
- If namespaces are kept whole, a longer beginning inside a catalogued namespace is no candidate, unless it's catalogued too. That goes for each catalogued namespace that ends at an allowed boundary, even one that's agreed or whose label doesn't pay. The only exceptions are exactly `http://` and `https://`, which are still candidates with their catalogue labels. Shorter beginnings are still candidates, and longer agreed prefixes are still used.
- A catalogue is refused if a label has a colon, begins with `<` or has two meanings in it, even if nothing would use that entry. It may have exact repeats, several labels for a namespace, and clashes with agreed prefixes. If the agreed prefixes are wrong too, theirs is the error that I get.
- An agreed label may be empty. Two may share a namespace, and then the shorter is written, or the first if they tie. An agreed prefix that's repeated exactly is declared once.
- If two namespaces give equally short forms, the one that's written is the one whose size was declared first, by any prefix.
- A prefix is only used where it makes the form strictly shorter. A remainder may be empty, as in `people:`.
- A made-up label is the first word that begins with three letters in the last segment that has one, or else the nearest word that begins with a letter, or else `web` or `ns`. Words are runs of plain letters and digits, in lower case, read as README.md says. One of more than 8 is cut to 4, or to 8 if those 4 are in README.md's list of rude words, which is final. Fillers such as `www`, `api` and `com` are skipped.
- In a made-up label, `ı` counts as `i`, and `þ` and `Þ` as `th`. The other Latin letters with neither an accent nor a stroke, such as `ə`, `ŋ`, `ɓ` and `ﬁ`, end a word, apart from those that README.md lists. That's final.
- A letter with a separate accent isn't a hex digit, whether or not the two have a joined form, and whatever other marks it has. So `100%2ème` has no escape in either spelling, which keeps rule 8.
- If candidates want the same made-up label, the one that would save the most with it, as the only new prefix, gets it, even if it isn't then picked. The others add another of their words, or as a last resort `_alt` and a number.
- A name that rule 12 forbids counts as taken, whether or not that agreed prefix or catalogue entry is used.
- A made-up label has at most 22 bytes: a lower-case letter, and then letters, digits and underscores.
- A new label is never the scheme of one of the identifiers, in any case. A scheme is whatever comes before the first colon, so `:a` rules out the empty label. Any other scheme, such as `file` or `data`, may be a label.
- The order of the identifiers doesn't affect which prefixes are chosen. New prefixes are listed in order of their namespaces.
