# Notes

## Rules that must always hold
1. Every form that I get back expands to exactly the identifier that I gave, with its accents and escapes as I wrote them.
2. An identifier that wasn't shortened is never read as a short form, whatever labels are declared. So an address in brackets is always that address. A form that begins with `http://` or `https://` is too, even if an earlier report meant it as a short form.
3. A label that I agreed on or catalogued never means anything else in a report, and if I did both, it has the agreed meaning. A made-up label never equals one of them, in any ASCII case.
4. A new prefix, catalogued or made up, ends at an allowed boundary, and I get no more of them than my limit.
5. Every new prefix pays for its declaration: without it, the total would be longer. A total counts each form as it's really written.
6. No other choice of candidates within my limit would save more text, with the labels that they were given. README.md says which namespaces are candidates.
7. A catalogue followed by its report's new prefixes is a valid catalogue.
8. A segment gives the same words whether its accents are joined, separate or validly escaped, for every accent.
9. No input makes a call panic or run forever.

## Other rules
These are the ones that neither SPEC.md nor README.md gives.

### Agreed prefixes and forms
- An agreed prefix may end anywhere, and its label may be empty. One that's repeated exactly is declared once.
- A remainder may be empty, as in `people:`.
- If several labels share a namespace, the shortest that can be written is used, or the first of those if they tie.
- If two namespaces give equally short forms, the one that's written is the one whose size was declared first, by any prefix.

### Catalogues
- If a namespace's first free label doesn't pay, no other is tried.
- A wrong entry is refused even if nothing would use it. If the agreed prefixes are wrong too, theirs is the error that I get.

### Labels
- An identifier's scheme is whatever comes before its first colon, so `:a` rules out the empty label.
- A word is a run of plain letters and digits, in lower case. The fillers `www`, `api`, `com`, `org`, `net`, `edu` and `gov` are skipped, and so are `http` and `https`, even where a longer word was cut to one of them.
- A namespace's name is the first word that begins with three letters, in the last segment that has one, or else the nearest word that begins with a letter. With no such word, it's `web` if the namespace begins with `http`, even if it's no web address, and otherwise `ns`.
- A name is taken if it's an identifier's scheme, or an agreed or a catalogued label, whether or not that prefix is used.
- If candidates want the same name, the one that would save the most with it, as the only new prefix, gets it. They're named before the choice, and not again after it. So I can get `users_2026` and `users_2027` while `users` goes unused.
