# Notes

## Open questions

- **"Its total matches them to the cent":** is that a promise, or a test of a figure that somebody
  states? It's both here. The total is always the sum of the sections, and whoever seals has to
  state it, so a section that's resubmitted at the last moment can't change the bid unseen.
- **Does a new quote that only ties the lowest price alter a search?** Here it doesn't. A search
  stands while the quote that it found is still on offer at that price, and none is cheaper.
- **Is a section current while its session has work that wasn't accepted?** Here that stops the
  seal, since the bid would leave the work out. So does a section that was never accepted.
- **Can a line be a credit?** Here it can't: no number is negative.

## Rules that must always hold

1. My section is accepted only if every rate, quantity and search that I consulted still gives the
   answer that I saw. A cheaper quote that turned up since counts as a change.
2. A change to something that I never consulted never sends my section back.
3. When my section comes back, I'm told every change, and their costs add up to the difference in
   my total.
4. The bid is sealed only when every section is current, and its total is their sum, to the cent.
5. Once the bid is sealed, nothing in it changes.
6. Nobody waits for me while I price, and what I was told was saved is never lost or half saved,
   whoever else is working and whatever crashes.
