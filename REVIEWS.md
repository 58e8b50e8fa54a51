# Reviews

## 2027-01-09, at b3a2893
**No bug found.** There are seven gaps below for the owner to decide.

### What I tried
All of it went through a fresh program that adds the package. That program builds and proves, and README's two examples print what it shows.
- 32,000 drawn cases against a separate model, written from README.md and NOTES.md, that also makes up the labels. They mixed agreed prefixes, catalogues, whole namespaces, the labels `http`, `https` and the empty one, accents, escapes, line breaks, NULs, odd boundaries, and limits and overheads from 0 to 2^56. Every form expanded with a rebuilt legend, every label and total matched, and reversing the identifiers changed no prefix. In over 99% of them the model tried every choice of candidates, and none was shorter.
- By hand: cases from the ticket, no identifiers, empty ones, broken forms, a report's forms compacted again, boundaries that aren't ASCII, and the letters from A to Z that Unicode 14 names with a stroke or a bar. Of those, only `ƃ`, `ƌ` and their capitals, which have a "topbar", end a word.
- Large inputs: a million copies of one address, a file tree of 780,000 paths at five limits, 1.5 million new prefixes, 200,000 labels for one namespace and a catalogue of 300,000. Each took under 4 s. The slow shapes are in gap 7.

### Gaps for the owner to decide
The likeliest to give a wrong answer come first. "N in X" means X followed by each of `1` to N.

1. **An earlier report's short form can change its meaning, with no error.** This is the open question in NOTES.md. With `https = /srv/mirror/` agreed, 5fcb551 wrote `/srv/mirror///a` as `https://a`. Today that form expands to `https://a`, with the same legend. It takes the label `http` or `https` and a remainder that begins with `//`, so it should be rare. (The `/m/` in NOTES.md is too short to show it: `/m///a` was never shortened.)
2. **An agreed label can be made up again later in a series.** The first report has `users = /srv/2026/users/` agreed, and adds nothing to the catalogue. The second has nothing agreed, and 9 in `/srv/2027/users/`. It declares `users = /srv/2027/users/`, so `users:1` means a different file in each. Rule 9 only covers catalogued labels, but README.md said that no label changes its meaning.
3. **A bare address with another scheme can expand to something else, with no error.** 9 in `/srv/public/ftp/` give the label `ftp`. That legend expands `ftp://example.org/a` to `/srv/public/ftp///example.org/a`, and a label `mailto` does the like. The package itself puts those in brackets, so it takes someone who trims or types one, which now works for web addresses.
4. **Line breaks aren't escaped in printed declarations.** 9 in `/srv/data⏎foaf = /evil/`, where ⏎ is a line break, give one declaration that prints as two: `evil = /srv/data` and `foaf = /evil/`. The legend is right, but a report that's read back a line at a time isn't. An agreed label may have a line break or ` = ` too.
5. **A catalogue entry can make a report three times as long.** 1,000 in `https://example.org/people/` take 9,930 bytes. With that namespace catalogued as `people_of_the_example_company`, they get no prefix and take 29,893. And with namespaces kept whole, an earlier report's `shared = /srv/shared/` takes 1,000 in `/srv/shared/projects/atlas/reports/` from 10,939 bytes to 32,915. NOTES.md has both rules, and the ticket accepts the second.
6. **A namesake's longer label can cost most of what its prefix would save.** 1,000 in each of `/frontend/packages/` and `/platform/packages/` take 43,786 bytes as they are. They get `packages` and `packages_platform`, and take 32,857. With `platform` as the second label, they'd take 23,848.
7. **A large limit that's still too small is slow,** as README.md warns. 980,000 addresses in 140,000 folders take 0.6 s with a limit of 20 or with room for all, 5 s with 14,000 and 26 s with 139,999. So is extreme nesting: 10,000 folders, each inside the last, take 33 s with a limit of 50.
