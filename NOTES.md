# Notes

## Open questions about the spec
- **What happens when a held fader isn't where its channel's value is?** It may have been caught in
  mid-travel, or the value may have been changed elsewhere. We never jump to the fader's position.
  The value carries on from where it is, and the travel that's left covers the range that's left.
- **Does a change made elsewhere reach a channel that someone is holding?** Yes. The value changes,
  and the motor waits for the release.
- **Does a change made elsewhere move linked channels?** Yes, as a hand would.
- **Is a group's fader a channel?** Yes. It has a value of its own, and moving it doesn't change its
  members' values. Combining the two is the job of the sound or lighting engine.
- **Whose movement is a position that arrives just after a touch?** The hand's. A motor that coasts
  under a finger can't be told from the finger.

## What must always hold
1. The fader under my finger keeps its channel, and its motor leaves me alone until I let go.
2. Paging, pinning and opening a group never change a value.
3. A motor's own movement never changes a value.
4. Linked channels get their exact differences back after I push them against a limit and return.
5. A value never leaves its channel's range, and I'm told of every value that the desk changes.
6. A fader that nobody holds shows the right channel, at the right position, under the right label.
7. An event that's refused changes nothing.
