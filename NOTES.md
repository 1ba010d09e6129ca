# Notes

## Open questions
- **Which app's exports?** SPEC.md names none. The program reads WhatsApp's text exports, from
  Android and iPhone, since they fit its description: nicknames, local times and no message numbers.
- **How little overlap is too little?** It takes a run of three distinctive messages whose times all
  differ by the same amount. With fewer, the shared messages show in both stretches.
- **Whose clock and nicknames does the history use?** Exports don't name their time zone, so each
  stretch uses those of its first export to arrive.

## Rules that must always hold
1. Nothing that anyone said is lost. If I sent the same words twice, they're there twice.
2. Dropping in the same export again, under any name, adds nothing.
3. Where exports overlap enough, each message is there once, in order, on one clock and under the
   right person's name.
4. An export that can't be lined up keeps its own times, in a stretch of its own. No shift is guessed.
5. A period between exports that none of them covers is marked, and a covered one never is.
6. A photo ends up with its message, whichever arrives first.
7. The files that we drop in are never changed, and a crash or a half-copied file can't spoil the history.
