# Reviews

## 2027-01-09, after `renumber` was added
**No bug found.**

### What I tried
All of it went through optimized callers that aren't committed.
- 27,000 random grids of up to 140 on a side, some empty or flat, in both versions, with every brick side, on 1, 3, 5 and 7 cores. Each was renumbered or corrected three times in a row. Cells, previews, cuts, lists and searches all matched a plain model of my own, and each new file was byte for byte the changed grid's. The pairs had swaps, chains, repeats, joins and labels at both ends of the range.
- Damage to up to three bricks of those files. `unpack`, `correct` and `renumber` always named the lowest, and a correction over all of the grid repaired it. Files that were cut short or written twice over were refused, and so was every flipped bit of one small file of each version.
- Renumbering the crowded scan with numbers in even steps, numbers that collide in the hash, and one number for all. It took at most 1.7 times as long as unpacking and packing, and the ticket's job took 54 MB.
- Lines, sheets and rods of about 16 million cells with every brick side, noise, blank scans of 4,096 on a side, and empty grids with sides of 2^56.
- README.md's three examples, and its limit on the stack.

### For the owner to decide
These could hurt a user, though none breaks the spec.
1. **A renumbering can join two bones for good, with no warning.** On the ticket's scan B, 9 to 5 leaves only 5 and 0. So does running one catalog list twice, if its new numbers overlap its old ones: 5 to 9 with 9 to 12, run again on its own output, makes both bones 12. README.md warns of joining, and the old file is untouched. Should a join have to be asked for?
2. **`correct` and `renumber` have no limit like `max_cells`.** A valid file of 28 MB, of 2,048 by 2,048 by 1,024 in stripes two cells wide and bricks of 64, opened in 62 MB. Renumbering it with no pairs took 1.8 GB. That's 64 times the file's size, and README.md only warns of 40 times, for `open`. `correct` packs in the same way.
3. **A shape that's too large stops the program.** `blank` of 2^56 by 2^56 by 2 panics, as NOTES.md says. A program that takes the shape from a user has to limit it first.
4. **A forged list is believed,** as README.md says. I added 77 to a brick's list in scan B and mended the checksum. A search for 77 found that brick and its preview was shown, though `renumber` refused it. With 9 replaced by 77 in a list, the cells simply unpack as 77.

### What's called proved
In a scratch copy I made four slips at once, and `stet prove` still passed: `unpack` ignored `max_cells`, `renumber` took cells from the wrong brick, the packer stored a wrong mask, and the unpacker put children in the wrong places. README.md could be read as ruling out the first, third and fourth, so it now says that those parts are only tested.

## 2027-01-09, a second review, where the first didn't look
**One bug found: a program that imports the package can't be released.** I saw no wrong label or lost data.

### The bug
- **Input.** Make a project with `stet new user tool`, and empty its src/ and test/. Run `stet add PATH_TO_THIS_FOLDER tarpit/fossil` there, as README.md says, and save README.md's first example as src/main.stet. Then run `stet release`.
- **Right answer.** It builds out/main. SPEC.md asks for "a package that other programs import", and `stet release` is how a Stet program ships. The same project releases if its `main` doesn't use the package.
- **What happened.** No release was built:
  ```
  release: FAILED: 2 claims aren't proved (deps/tarpit.fossil/version1/family.stet:62, deps/tarpit.fossil/version1/family.stet:63).
  ```
  For both, "no proof was found. The search reached its limit". The user's `stet prove` fails on the same two.
- **Other callers.** A viewer that only calls `open` and `unpack` fails in the same way. README.md's second example fails on those two and fossil.stet:397, and its third on those two, huffman.stet:24 and pyramid.stet:61.
- **What didn't help.** `--fresh`, `--thorough`, `--no-tests`, running `stet prove deps` first (which passes), copying proofs/found/ into the user's project, and adding the archive that `stet publish` writes.
- **What does work.** The user's `stet run` and `stet build` give the right answers. In the package's own folder, `stet prove`, `stet release` and `stet release demo/main.stet` pass, so only a separate project shows the bug.

### What else I tried
All of it went through a separate project that had added the package, and isn't committed. Cells, previews, cuts and lists were compared with a plain model of my own.
- 3,000 grids of stripes, shells, rough slopes, chips and noise, each packed, cut, corrected and renumbered. The plain, `--dev`, `--no-avx512` and `--min` builds gave the same bytes, and so did JavaScript and Wasm on the first 1,000.
- 3,000 files written by the package as it was before version 2 (1bd5da6). All were read, cut, corrected and renumbered rightly. That old copy refused the new files as an unknown version, except for 465 thin grids, whose bytes haven't changed.
- Eight callers sharing one open volume, in tasks, on cores and in parallel loops, and a volume that was used again after a limit stopped a renumbering.
- 13,763 files with a run of damaged bytes. A cut failed exactly if it was over a damaged brick, at levels 0 to 7. Shuffled corrections of one cell each repaired every file, and were refused if one was left out.
- A block and a sheet of over 2^32 cells (17 GB), with chips past cells 2^31 and 2^32, unpacked and packed again. Opening blank scans of up to 17 million bricks took about 38 times the file's size, as README.md says.

### For the owner to decide
These add to the four above. Both are deliberate, and neither breaks the spec.
1. **Losing a file's last byte loses the whole scan.** `open` refused a file of 512 bricks as cut short, though 511 were whole. A flipped bit in that byte would spoil just one brick, which `correct` can repair. Should there be a way to rescue the whole bricks?
2. **A plain `unpack()` can stop a viewer, even on its own file.** The blank scan of 4,096 on a side is 524 KB, and unpacking it ran out of memory, with no failure to catch. README.md only advises `max_cells` for a stranger's file.
