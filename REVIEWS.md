# Reviews

## 2027-01-09, at 2b90933
I read the code and the claims, and tried the package through callers that aren't committed: the
README's example as a dependency, the demo, the largest desk, and each case below. About a million
random events ran on desks with 1 to 2^32 - 1 steps, mixed ranges, ties at the limits and several
hands. I also tried pinning in place, changing the list and unpinning, on up to 5 faders and 15
channels. Nothing panicked, no held fader was driven or reassigned, no value moved against a hand, and
no trim changed another value. Nothing was tried on real hardware.

In the cases, `top` is 100, channels run from 0 to 100, and each desk starts with a `:refresh`.

### Bugs
**1. A held fader can go dead for most or all of its travel.** One fader, with channels at 100 and 0.
`:next_page` sends the motor down, and it reports 90 and 80. Touch it there, move it to 79 and down
to 0, and then raise it to 10, 50 and 80.
- Right: channel 1 rises once the fader leaves the bottom. NOTES.md's rule 11 says that when a fader
  is moved away from a limit, its channel follows at once, and neither of its exceptions applies.
- Seen: no change at any of those reports. The channel stays at 0 until 81, which gives 2.
- A cue does it too. With one channel at 100, send `:touch(0)` and `:set(0, 0)`, and move to 99, 0,
  10, 50 and 100. The value stays at 0 all the way up, and the motor drops the fader on release.
  `:recall` and `:trim` do the same, as do trusted motors, and the top of the range.
- In these cases rule 11 is at odds with README.md's "Going back to where the move began gives exactly
  the value that it had". Neither file says which gives way.

**2. A pinned last channel loses its fader on an unpin, after a change elsewhere.** Four faders and
five channels. Send `:next_page`, which shows `4 - - -`, then `:pin(0, 4)`, an `:add` before channel
0, and `:unpin(0)`.
- Right: channel 4 is still on fader 0, as it is without the add. NOTES.md says that "a channel that
  was pinned where it was is still there when it's unpinned after a change elsewhere".
- Seen: the faders show `1 2 3 4`, so fader 0 now has channel 1. No value changes.
- A removal does it too: with nine channels, `:go_to_page(2)`, `:pin(0, 8)`, `:remove(0)` and
  `:unpin(0)` show `5 6 7 8`. So does one fader with three channels: `:go_to_page(2)`, `:pin(0, 2)`,
  an `:add` at the end and `:unpin(0)` show the new channel.

### For the owner to decide
These look deliberate, and I saw each of them. They could hurt in a show, and the worst is first.
1. **Ordinary trims are refused,** though the ticket lists no such refusal (NOTES.md's open question).
   Link three lamps at 50, 70 and 60, and fade them out. A cue that trims each to 100 is refused for
   all three, in any order. If the engine has already taken the cue, the desk still has 0, and a nudge
   of fader 1 sends that lamp from 100 to 1. It needs no blackout: link 95, 50 and 40, and
   `:set(1, 60)`. Then `:trim(2, 0)` is refused.
2. **A cue doesn't always give a link the balance that it shows.** Push a pair at 50 and 70 to 100 and
   100, and `:recall([100, 100])`. `:set(0, 50)` then gives 50 and 70, where after the same scene from
   other values it gives 50 and 50. Likewise, fade the pair out and trim it to 0 and 30: raising the
   second to 50 leaves the first at 0.
3. **A small set can make a partner leap.** Push a pair at 10 and 90 to 100 and 100. `:set(1, 99)`
   drops the first to 19.
4. **A motor that runs on under a finger changes the value.** Catch a fader on its way from 10 to 50.
   Reports of 15 and 50 take its channel from 50 to 71.
5. **A flick to the bottom can leave a lamp on.** With a `top` of 1023 and a lamp at 25 of 255, reports
   of 20 and 0 leave it at 15.
6. **A fader that's knocked without a touch isn't sent back.** On a channel at 10, a report of 90 gets
   no motor command, so the fader shows the wrong level, though rule 6 asks for the right one.
7. **A cue that's trimmed in one channel at a time is slow on a large desk.** It took 1 s for 8,192
   channels on 24 faders, 18 s for 32,768, and 4 minutes for 65,536 on 64. A `:recall` of that last
   desk took 15 ms. Even a motor's report took 3 ms there.

## 2027-01-09, a second review, at 83740e2
I looked where the review above didn't, through callers that aren't committed: a stream of changes
from elsewhere during a slow move, two hands on one link, and more of the gaps that README.md names.
In about 470,000 random layouts, with nested groups and several pins, I tried undoing an add, a pin and
a spill, walking every page, and changing a list between a pin and an unpin. Only the last went wrong.

I found no fault with the extreme values of `Int`, a desk with no channels, 1,000 nested groups, 512
faders, or 100,000 channels added and removed in turn (27 s in all). Native, JavaScript and WebAssembly
builds gave the same changes and motor targets for 400,000 random events, on ranges and travels of up to
32 bits. Nothing was tried on real hardware.

In the cases, `top` is 100 and channels run from 0 to 100 unless I say otherwise, and each desk starts
with a `:refresh`.

### Bugs
**1. A slow fade is lost altogether while a partner is being trimmed.** Two faders with a `top` of 1023,
and linked lamps of 0 to 255, at 255 and 50. Touch fader 0, and pull it down a step at a time, from 1022
to 0. After each report, the engine passes on a level for the other lamp, as it would in an effect:
`:trim(1, 51)`, `:trim(1, 50)`, and so on. At 40 reports a second, that's a fade of 26 s.
- Right: lamp 0 follows the hand down to 0, as it does if the trims go to a lamp outside the link.
  NOTES.md's rule 11 says that a channel follows a fader that's moved away from a limit, and neither of
  its exceptions applies. The fader began in place, and nothing else named a value for lamp 0. The
  notes say that a trim starts a move afresh, but not that the hand's travel is lost.
- Seen: none of the 1,023 reports gives a change. Lamp 0 is still at 255 with its fader at the bottom,
  and the release sends the motor back to 1023. Raising it from 0 is just as dead.
- On a range of 0 to 100, it also happens at two steps a report, or with a trim after every second
  report. At three steps a report, the first 426 steps are dead. With a `top` of 16383 and lamps of 0
  to 255, it happens at 16 steps a report.
- In place of each trim, a `:recall` that changes only the partner does it too. So does sending the
  same `:link([0, 1])` again, which changes no value and no difference. Trusting the motors doesn't help.

**2. The lost place on an unpin (bug 2 above) also reaches the other channels on that page.** Four
faders and nine channels. `:go_to_page(2)` and `:pin(3, 8)` show `5 6 7 8`. Pin 5 where it is, with
`:pin(0, 5)`. Then send `:remove(0)`, or an `:add` before channel 0, and `:unpin(0)`.
- Right: `5 6 7 8`, as it is without the change, and as the line of NOTES.md that's quoted above says.
- Seen: `6 7 - 8`. Channel 5 has left the faders, 6 and 7 have shifted, and one fader is empty. No value
  changes.
- The random layouts showed it only where all that was left of a view had been pinned, so that the
  faders had gone back to the channels before.

### For the owner to decide
These look deliberate, and I saw each of them. The worst is first.
1. **Pulling both faders of a link to the bottom can leave a lamp on.** Link 50 and 70, and touch both.
   If the first moves first, they end at 0 and 20, and the release lifts the second fader to 20.
2. **A finger that's resting on a fader can lock out the other hand.** On that pair, reports of 51 and
   50 from fader 0 take the lead. Pulling fader 1 to the bottom then changes nothing. A second hand also
   meets bug 1 of the first review. Hold both of a pair at 80, take the first to 0 and let it go: the
   second fader is then dead anywhere below 81.
3. **A motor's last report can change a value, even on hardware that cuts the motor on touch,** though
   rule 3 says that it never does. With a `top` of 1023, page from a lamp at full to one at 0 of 255, and
   touch the fader just before it lands. A report of 10 lights the lamp at 2. On a range of -90 to +10
   dB in tenths, paging from full to -10 dB with a report of 900, a touch and a report of 890 gives
   -10.9 dB.
4. **Sharing a unit isn't enough for a link,** though it's all that README.md asks. Link a level of -900
   to 100 with a gain of -120 to 120, both at 0, and fade the level out. The whole travel of the gain's
   fader then leaves the gain at -120, and raises the level from -900 to -420.
5. **An engine's late echoes pull against the hand,** and the caller has no help in telling them from
   new levels. Link 50 and 60, and move fader 0 to 51, 60 and 70. If the echoes of the first move come
   as trims after the second, the third gives 63 and 73, and not 70 and 80.
6. **A trim that's undone at a limit loses the balance.** Push 50 and 70 to 100 and 100, and trim the
   second to 99 and back to 100. `:set(0, 50)` then gives 50 and 50.
