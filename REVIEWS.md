# Reviews

## 2027-01-09, at 2b90933
I read the code and the claims, and tried the package through callers that aren't committed: the
README's example as a dependency, the demo, the largest desk, and each case below. About a million
random events ran on desks with 1 to 2^32 - 1 steps, mixed ranges, ties at the limits and several
hands. I also tried pinning in place, changing the list and unpinning, on up to 5 faders and 15
channels. Nothing panicked, no held fader was driven or reassigned, no value moved against a hand, and
no trim changed another value. Nothing was tried on real hardware.

In the cases, `top` is 100, channels run from 0 to 100, and each desk starts with a `:refresh`.

### Bugs
**1. A held fader can go dead for most or all of its travel.** One fader, with channels at 100 and 0.
`:next_page` sends the motor down, and it reports 90 and 80. Touch it there, move it to 79 and down
to 0, and then raise it to 10, 50 and 80.
- Right: channel 1 rises once the fader leaves the bottom. NOTES.md's rule 11 says that when a fader
  is moved away from a limit, its channel follows at once, and neither of its exceptions applies.
- Seen: no change at any of those reports. The channel stays at 0 until 81, which gives 2.
- A cue does it too. With one channel at 100, send `:touch(0)` and `:set(0, 0)`, and move to 99, 0,
  10, 50 and 100. The value stays at 0 all the way up, and the motor drops the fader on release.
  `:recall` and `:trim` do the same, as do trusted motors, and the top of the range.
- In these cases rule 11 is at odds with README.md's "Going back to where the move began gives exactly
  the value that it had". Neither file says which gives way.

**2. A pinned last channel loses its fader on an unpin, after a change elsewhere.** Four faders and
five channels. Send `:next_page`, which shows `4 - - -`, then `:pin(0, 4)`, an `:add` before channel
0, and `:unpin(0)`.
- Right: channel 4 is still on fader 0, as it is without the add. NOTES.md says that "a channel that
  was pinned where it was is still there when it's unpinned after a change elsewhere".
- Seen: the faders show `1 2 3 4`, so fader 0 now has channel 1. No value changes.
- A removal does it too: with nine channels, `:go_to_page(2)`, `:pin(0, 8)`, `:remove(0)` and
  `:unpin(0)` show `5 6 7 8`. So does one fader with three channels: `:go_to_page(2)`, `:pin(0, 2)`,
  an `:add` at the end and `:unpin(0)` show the new channel.

### For the owner to decide
These look deliberate, and I saw each of them. They could hurt in a show, and the worst is first.
1. **Ordinary trims are refused,** though the ticket lists no such refusal (NOTES.md's open question).
   Link three lamps at 50, 70 and 60, and fade them out. A cue that trims each to 100 is refused for
   all three, in any order. If the engine has already taken the cue, the desk still has 0, and a nudge
   of fader 1 sends that lamp from 100 to 1. It needs no blackout: link 95, 50 and 40, and
   `:set(1, 60)`. Then `:trim(2, 0)` is refused.
2. **A cue doesn't always give a link the balance that it shows.** Push a pair at 50 and 70 to 100 and
   100, and `:recall([100, 100])`. `:set(0, 50)` then gives 50 and 70, where after the same scene from
   other values it gives 50 and 50. Likewise, fade the pair out and trim it to 0 and 30: raising the
   second to 50 leaves the first at 0.
3. **A small set can make a partner leap.** Push a pair at 10 and 90 to 100 and 100. `:set(1, 99)`
   drops the first to 19.
4. **A motor that runs on under a finger changes the value.** Catch a fader on its way from 10 to 50.
   Reports of 15 and 50 take its channel from 50 to 71.
5. **A flick to the bottom can leave a lamp on.** With a `top` of 1023 and a lamp at 25 of 255, reports
   of 20 and 0 leave it at 15.
6. **A fader that's knocked without a touch isn't sent back.** On a channel at 10, a report of 90 gets
   no motor command, so the fader shows the wrong level, though rule 6 asks for the right one.
7. **A cue that's trimmed in one channel at a time is slow on a large desk.** It took 1 s for 8,192
   channels on 24 faders, 18 s for 32,768, and 4 minutes for 65,536 on 64. A `:recall` of that last
   desk took 15 ms. Even a motor's report took 3 ms there.
