# Reviews
Each review describes the commit that it names. The second one's two bugs, and gaps 8, 9 and 11, have since been fixed. The owner has accepted gap 1, which is rule 13 in NOTES.md.

## 2027-01-09, at b3a2893
**No bug found.** There are seven gaps below for the owner to decide.

### What I tried
All of it went through a fresh program that adds the package. That program builds and proves, and README's two examples print what it shows.
- 32,000 drawn cases against a separate model, written from README.md and NOTES.md, that also makes up the labels. They mixed agreed prefixes, catalogues, whole namespaces, the labels `http`, `https` and the empty one, accents, escapes, line breaks, NULs, odd boundaries, and limits and overheads from 0 to 2^56. Every form expanded with a rebuilt legend, every label and total matched, and reversing the identifiers changed no prefix. In over 99% of them the model tried every choice of candidates, and none was shorter.
- By hand: cases from the ticket, no identifiers, empty ones, broken forms, a report's forms compacted again, boundaries that aren't ASCII, and the letters from A to Z that Unicode 14 names with a stroke or a bar. Of those, only `ƃ`, `ƌ` and their capitals, which have a "topbar", end a word.
- Large inputs: a million copies of one address, a file tree of 780,000 paths at five limits, 1.5 million new prefixes, 200,000 labels for one namespace and a catalogue of 300,000. Each took under 4 s. The slow shapes are in gap 7.

### Gaps for the owner to decide
The likeliest to give a wrong answer come first. "N in X" means X followed by each of `1` to N.

1. **An earlier report's short form can change its meaning, with no error.** This is the open question in NOTES.md. With `https = /srv/mirror/` agreed, 5fcb551 wrote `/srv/mirror///a` as `https://a`. Today that form expands to `https://a`, with the same legend. It takes the label `http` or `https` and a remainder that begins with `//`, so it should be rare. (The `/m/` in NOTES.md is too short to show it: `/m///a` was never shortened.)
2. **An agreed label can be made up again later in a series.** The first report has `users = /srv/2026/users/` agreed, and adds nothing to the catalogue. The second has nothing agreed, and 9 in `/srv/2027/users/`. It declares `users = /srv/2027/users/`, so `users:1` means a different file in each. Rule 9 only covers catalogued labels, but README.md said that no label changes its meaning.
3. **A bare address with another scheme can expand to something else, with no error.** 9 in `/srv/public/ftp/` give the label `ftp`. That legend expands `ftp://example.org/a` to `/srv/public/ftp///example.org/a`, and a label `mailto` does the like. The package itself puts those in brackets, so it takes someone who trims or types one, which now works for web addresses.
4. **Line breaks aren't escaped in printed declarations.** 9 in `/srv/data⏎foaf = /evil/`, where ⏎ is a line break, give one declaration that prints as two: `evil = /srv/data` and `foaf = /evil/`. The legend is right, but a report that's read back a line at a time isn't. An agreed label may have a line break or ` = ` too.
5. **A catalogue entry can make a report three times as long.** 1,000 in `https://example.org/people/` take 9,930 bytes. With that namespace catalogued as `people_of_the_example_company`, they get no prefix and take 29,893. And with namespaces kept whole, an earlier report's `shared = /srv/shared/` takes 1,000 in `/srv/shared/projects/atlas/reports/` from 10,939 bytes to 32,915. NOTES.md has both rules, and the ticket accepts the second.
6. **A namesake's longer label can cost most of what its prefix would save.** 1,000 in each of `/frontend/packages/` and `/platform/packages/` take 43,786 bytes as they are. They get `packages` and `packages_platform`, and take 32,857. With `platform` as the second label, they'd take 23,848.
7. **A large limit that's still too small is slow,** as README.md warns. 980,000 addresses in 140,000 folders take 0.6 s with a limit of 20 or with room for all, 5 s with 14,000 and 26 s with 139,999. So is extreme nesting: 10,000 folders, each inside the last, take 33 s with a limit of 50.

## 2027-01-09, second review, at 3c7ebd4
**Two bugs found:** one takes minutes where a second would do, and the other is a rare wrong label. No form expanded wrongly. There are five more gaps below, numbered on from the first review's.

### What I tried
I looked where the first review didn't, through fresh callers that add the package.
- Long identifiers of many different lengths: inline images, signed links, redirects and call stacks. I timed `shorten` apart from `compact`, and measured the memory. It was three to four times the input's size for long identifiers, with the caller's own copies, but see gap 10.
- JavaScript and Wasm builds. Both gave the native build's prefixes and forms in all of 20,000 drawn cases, with emoji, byte order marks, NULs, escapes, catalogues and overheads up to 2^52. Both also handled 100,000 new prefixes, and 1,000 nested folders.
- A real tree of 55,000 files at six limits, and with every ASCII character as a boundary. I read the labels as a report's reader would, and those for dated folders and Windows paths too.
- `compact` in a constant, 64 tasks that share a legend, declaring in a copy of one, a refused declaration, and saving prefixes as JSON. In a series of 500 reports, no label changed its meaning.

### Bugs
"N in X" means X followed by each of `1` to N.

1. **Long identifiers of different lengths take minutes, even with room for every prefix.** A list of a site's image sources or a log of signed links can look like this.
   - Input: `"data:image/png;base64,{i.zero_pad(5)}{"A".repeat(1_000 + 2 * i)}/x"` for each i in `0..10_000`, three times each, with a limit of 10,000. That's 30,000 identifiers of 1 to 21 KB, and 331 MB in all.
   - The right answer: about a second. With 11,000 `A`s in every one, the input is as large and gets as many prefixes, and takes **0.25 s**. No candidate that pays is nested in another, and README.md says that the limit doesn't count if it leaves room for every prefix that's worth having. None of its warnings on time covers this.
   - What it did: the forms were right, but it took **121 s**. Calling `legend.shorten` on the same identifiers afterwards took another 117 s. With a limit of 20, `compact` took 0.2 s.
   - It grows as the square of the input. 1,000, 2,000 and 4,000 images of 0.5 to 30 KB of random bytes, in base64, three times each and with room for all, took 2.5, 8.7 and 34 s.
   - Web addresses show it too. Take `"https://cdn.example.org/v?token={i.zero_pad(5)}{"A".repeat(200 + i % 1_800)}/x"` for each i in `0..20_000`, 50 times each, with a limit of 20,000. That million took 69 s, and 1.5 s with 1,100 `A`s in every one.
2. **A letter with a separate accent is read as a hex digit, if the two have no joined form.** This is minor: it needs a stray `%` just before such a letter, and only the label is wrong.
   - Input: 9 in `"/srv/reports/100%2e\u{329}ment/"`, with a limit of 5. U+0329 is the line below, as in Yoruba's `e̩`.
   - The right answer: the label `reports`. NOTES.md says that a letter with a separate accent isn't a hex digit, so the words are `100` and `2ement`. Rule 8 asks for the same words as the escaped spelling, `100%252e%CC%A9ment`, which does get `reports`. So does the same path with the grave accent, U+0300.
   - What it did: it declared the label `ment`.

### Gaps for the owner to decide
8. **A numbered label can read as the wrong month, version or id.** 40 in each `/invoices/Y/M/`, for the years 2026 and 2027 and the months 1 to 12, with a limit of 40, give `invoices_3 = /invoices/2027/10/`, `invoices_4 = /invoices/2027/11/` and `invoices_16 = /invoices/2027/1/`. A reader would take `invoices_3:7` for March, since elsewhere such a number does come from the path, as in `users_2027`. The shorter `invoices_1` and `invoices_2` aren't declared at all. NOTES.md allows both, but these labels aren't memorable, as SPEC.md asks.
9. **Cutting a word to four letters can make a rude label.** 9 in `https://example.org/analytics/` are written `anal:1` and so on. `cocktails` gives `cock`, and `nazionale` gives `nazi`. That follows NOTES.md, but `analytics` is a common folder, and a report may go out unread.
10. **Nesting turns gap 7's half a minute into minutes, and can take gigabytes.** README.md warns of the time, but not of the memory. 980,000 addresses in 140,000 folders take 17 s with a limit of 70,000. Put them eight folders deeper, with one `index.html` at each level, and they take 85 s. A contrived 41 MB does worse: 1,500 nested folders, each with two side paths of 3,000 bytes that hold three files, take 194 s and 2.7 GB with a limit of 500, and 1 s and 0.3 GB with 5.
11. **A made-up label can differ from an agreed one only in case.** With `Users = /srv/2026/users/` agreed, 9 in `/srv/2027/users/` give `users = /srv/2027/users/`. The legend tells `Users:1` from `users:1`, but a reader may not. A catalogued `Users` is protected from this, and an agreed one isn't.
12. **A caller can't save prefixes as they are.** README.md speaks of saved declarations, and a series needs its catalogue kept between runs. But `json.encode(prefixes.well_known)` doesn't compile, and a caller can't add `Prefix is Json`. Copying each prefix into a tuple works. The other way that a caller would try is to parse the printed lines, which gap 4 makes unsafe.
