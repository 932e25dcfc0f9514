# Reviews

## 2027-01-07, of d8c20e3
**No bug was found.**

### What was tried
- An importing program, both built and released, was compared with a separate model of README.md's rules, and never differed. That covered 72,000 texts of rules (sound, damaged, scaled and written out), 370,000 programs in uneven helpings, 32,000 sets of ants compared by `==`, and 2,400 tournaments of up to about 770 ants. The programs had stacks near 48 and 256 words, extreme words, recursion, faults and the house's requests.
- Loading and assembling at the size limit, bad and cut-short jumps, odd labels and spacing, 2 million labels, 247 names of 20 KB, and 2^63 - 1 fuel. Five awkward programs of nearly the largest size loaded in 5 to 14 ms.
- Importers whose world prints, draws random numbers, loops, may panic or runs an ant of its own, and one that plays copies of a tournament in four tasks at once. All were proved and released. One that gives a tournament's ant extra fuel doesn't compile.

### For the owner to decide
README.md or NOTES.md names each of these, so none is counted as a bug.

1. **Bytes that were assembled under other rules can change their meaning, with no warning.** Assemble `push 1, act bite, halt` under `act bite costs 30 takes 1` and then `act flee costs 30 takes 1`. Swap those two lines, and the bytes still load, but now mean `act flee`. So reordering published rules, or adding a line in the middle, can silently change the entries that were handed in as bytes.
2. **A comment runs on past a lone CR.** The rules `; my rules␍ban mul␍scale actions 200␍` are accepted as an empty text's, so `mul` is allowed. An editor or a page that shows CR as a line break shows two rules. Assembly does the same. Should a lone CR be refused? Outside a comment, it or a form feed separates words, as in assembly, so `ban␍mul` is accepted, though README.md names only spaces and tabs.
3. **`scale thinking 49` is refused,** though the ticket allows 1 to 1,000, since `push` would be free. The refusal is plain and keeps rule 2. This is the open question in NOTES.md.
4. **A seat can matter in a race of three or more.** Three equal one-ant colonies and a fourth that halts raced for 100,000 rounds, with seed 12345. The three acted first 37,438, 25,077 and 37,485 times. The owner has already chosen to keep this order.
5. **An entrant can cost the host more time by faulting.** Take 57 of `push 1`, 65,000 of `load_at`, 60 of `drop` and `halt`. One round of 1,000 such ants took 2.8 s, against 0.55 s without the `drop`s and so the fault. It happens once for each ant, and changes nobody's fuel.
6. **A program that loads entries can't be released under `must not panic`,** which is an exception to rule 8 in NOTES.md.

### What's called proved
Two slips were tried in a scratch copy, and each left all 310 claims proved. One made every standard `act` reach the world twice for one price, which 23 tests caught. The other turned `halt` into a fault. README.md already said that faults are only tested, but not that this is so of how often a paid block senses or acts. It now does.

## 2027-01-07, of 6a864c8
**No bug was found.** This review looked where the one above didn't, and left out what's called proved.

### What was tried
- **Every short block,** in place of random ones, was compared with a new model of README.md's machine. That was every run of 4 pieces from a set of 34, which has each operator, the extreme words and two house requests, of 5 from 24 of them, and of 6 from 16. Each ran with and without a branch at its end, and with the stack in registers and out of them. None of the 104 million programs differed, nor did 10 million with long blocks of a few kinds of instruction. The comparison caught all three slips that were put into a scratch copy of the translator.
- **Other kinds of importer** were proved and released: a server, a web page, a package, a program that imports that package, and a Python library, which eight threads called at once. So were programs with two worlds, with a generic world that wraps another, and with a world that borrows, sleeps or calls a port, and ones that keep a tournament in a shared type, assemble at build time or write a status as JSON.
- **The tests as JavaScript and as Wasm.** None failed. In both, the test of the assembler's spacing ran out of time, and Wasm leaves out the test of the limit on fuel. Both scripts in slow/ pass.
- **The demo,** with one entrant, five, a bad one, CR LF and a byte order mark. With the same entrant in all four nests for 200 seeds, the nests' totals were within 4% of each other.
- **A thousand different entrants** of about 6,000 instructions, with one ant each, took 1.2 to 2.6 s for 150 million fuel, in turns of 1 to 1,000. A search through 2,500 straight-line programs of the largest size found none that's slower to load than README.md says. Thirty odd texts of assembly and rules were each read rightly or refused.

### For the owner to decide
The six above still stand. None of these is counted as a bug either.

1. **`must only panic explicitly` needs a line that README.md doesn't mention,** though it calls that "fine". Under it, even the first `play_round(10, …)` of a new tournament is rejected, with "Can't prove `tournament.granted <= 9223372036854775797`". The program is released once it tests `tournament.granted` before each round, and panics if that's too high.
2. **A loaded entry can take about 150 times its size in memory,** and README.md only gives what an ant takes. A hundred loads of `call a, call a, halt` and then `a: push 0`, 65,500 of `load_at`, `drop` and `ret` held 1 GB. The thousand entrants above held 525 MB. That would matter to an organiser who keeps many strangers' entries loaded.
3. **The demo is offered as a start, but gives no seed,** so a copy of it plays in an order that entrants can know, which README.md warns against. It also stops at a bad entry with just "line 1: there's no such label", and doesn't say whose it is.
4. **`stet publish` passes, but warns that some tests won't run for the package's users,** since machine/linker.tests imports a path that starts with `/`. It also notes that there's no LICENSE.
