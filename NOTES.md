# Notes

## Open questions about the spec
None.

## Rules that must always hold
These hold under any house rules.

1. How my fuel is divided makes no difference: many small helpings leave my ant just as the same total at once would, if the world gives the same answers to the same requests.
2. Nobody thinks or acts on credit: no block starts until it's paid for in full, so no program can hold up the tournament.
3. I'm charged exactly what my completed blocks' instructions cost one by one, and the fuel that I haven't spent is kept for me.
4. A program with a bad jump is refused at loading, and a sound one is accepted.
5. Nothing crashes the host: no bytes that are loaded, no text that's read as rules, and nothing that an entrant's program does. A stack fault stops only the ant that made it.
6. Every entrant fields the same number of ants, and in every round each ant gets exactly one turn and the same fuel, whatever the seed. A stopped ant's fuel isn't passed to its sisters.
7. No entrant can make loading slow. No fuel pays for it, so its time is in proportion to the program's size.
8. I can prove and release a program that uses the package, whichever parts of it I use, and what the README says about releasing it is true. The owner has accepted the README's limits under the three `must` lines.
9. The README calls proved only what is proved.
10. No seat is favoured: the world hears the ants in the drawn order, which depends only on the seed, the round's number and the number of ants.
11. Two ants are equal just when nothing that I can read of them differs, nor any call that they can still return from. Their programs' rules count too.
12. All the entrants of a tournament play under equal rules.
13. My world hears only requests that the rules allow, paid for at the house's prices, with just the words that the ant gave.
14. A game under scaled prices is the same game as under those prices written out one by one.
15. In rules and in assembly, nothing after a line break is ever taken for part of a comment or of the line before it, whether that's an LF, a CR, a vertical tab, a form feed, U+0085, U+2028 or U+2029.

## Other rules
- Acting doesn't end an ant's turn, or many small helpings would allow more actions than one large one. Actions just cost more than thinking does.
- A block that's going to fault still waits for its fuel, and costs its whole price. The instructions before the faulty one take effect, and that one has none.
- Every open call of a suspended ant counts for `==`, even if its program will halt or loop before it gets to a `ret`.
- Code that can't be reached is checked at loading like any other, and its jumps' targets start blocks.
- A number in house rules may start with zeros. A comma doesn't separate rules or their words, so a rule with one is refused.
- A banned instruction has no price, so it can't be what takes a `scale` line out of range.
- A ban is on what an entry's bytes hold. With `jump` banned, a block still runs on into the next one. Rules that ban every way to end a program are accepted, and no entry loads under them.
- An instruction that's banned and also malformed is refused as malformed.
- A line with a stray line break is refused for that, whatever else is wrong with it. In an entry, it's reported ahead of a bad operand, an unknown label or a banned instruction on an earlier line, as an unknown instruction is.
- The demo's seed may start with zeros, and is printed without them. The demo exits with 2 for bad arguments, which it looks at first, and with 1 for a bad entry. Either way it prints only the reasons, on standard error.
