# Notes

## Open questions about the spec
- **What happens when a held fader isn't where its channel's value is?** It may have been caught in
  mid-travel, or the value may have been changed elsewhere. The value doesn't jump to the fader.
  It carries on from where it is, and the travel that's left covers the range that's left. So near
  an end of the travel, a small move can make a large change.
- **Does a change made elsewhere reach a channel that someone is holding?** Yes. The value changes,
  and the motor waits for the release.
- **Does a change made elsewhere move linked channels?** Yes, as a hand would.
- **Is a group's fader a channel?** Yes. It has a value of its own, and moving it doesn't change its
  members' values. Combining the two is the job of the sound or lighting engine.
- **Whose movement is a position that arrives just after a touch?** The hand's. A motor that coasts
  under a finger can't be told from the finger.

## What must always hold
1. The fader under my finger keeps its channel, and its motor leaves me alone until I let go.
2. Paging, pinning and opening a group never change a value.
3. A motor's own movement never changes a value.
4. Linked channels get their exact differences back after I push them against a limit and return.
5. A value never leaves its channel's range, and I'm told of every value that the desk changes.
6. A fader that nobody holds shows the right channel, at the right position, under the right label.
7. An event that's refused changes nothing.

## Other rules
- If several hands hold one channel or linked ones, the first to move leads until it lets go, or
  until the link is changed from elsewhere. The others change nothing meanwhile.
- A linked channel that was pushed beyond a limit stays at that limit until it has been brought back
  as far, even by its own fader. The others in the link start moving at once.
- Linking a channel while it's at a limit forgets how far beyond the limit it was. So does a scene
  that changes any value in its link.
- A channel can be on two faders, if it's held on one or pinned to both. The free one follows.
- A fader with no channel goes to the bottom, and has an empty label.
- A release is always followed by a motor command, and so is a change of channel.
- The page buttons stop at each end, and the last page may be partly empty.
- Pinning a channel to the fader that it's on moves no other channel, unless that would leave the
  page empty. The faders may then be between two pages, so the next page may repeat some channels.
- The pages have every channel that isn't pinned, in order, including groups and their members.
- A spill shows its group's master only if that is pinned, or is listed among its own members.
- A group opens inside the innermost open group that holds it, and replaces any others. Spilling a
  group that's already open goes back to it. Closing a spill goes back to the page that was left.
