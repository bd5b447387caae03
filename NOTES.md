# Notes

## Open questions
- **Is a marble that stops on the chalk in or out?** The spec doesn't say, and clubs differ. Here it's
  neither: a target has to be wholly outside and a protected marble wholly inside, so a shot that's
  called successful is a success under any house rule.

## Rules that must always hold
1. Marbles never pass through each other, however fast the shot.
2. Each knock is recorded once, in time order.
3. A shot is called successful only if every target ends outside the ring and every protected marble
   ends inside.
4. Of the shots that were compared, I get the one that most often survives being slightly misjudged,
   and never a miss if a success was found.
5. The aim and strength on the card are exactly those of the shot that it replays and describes.
