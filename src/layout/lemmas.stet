// Laws about the pages, and the lemmas that the layout's other proofs use.

part of layout

// While some fader isn't pinned, every channel of the open view is on a fader on some page.
pub proof fn no_channel_is_out_of_reach(layout: Layout, channel: Int) {
  require layout.width() >= 1 and layout.view.row.has(channel)

  claim any page in 0..layout.page_count() {
    any fader in 0..layout.pins.size { layout.channel_for(fader, page * layout.width()) == channel }
  }

  if layout.pins.find(channel) is some(fader) {
    prove layout.channel_for(fader, 0 * layout.width()) == channel
  } else if layout.paged().find(channel) is some(n) {
    page = n / layout.width()
    fader = unpinned_fader(layout.pins, n % layout.width())
    prove layout.channel_for(fader, page * layout.width()) == channel
  }
}

// If there's only one page, the faders have all of it, however the desk got there.
pub proof fn only_page_hides_nothing(layout: Layout, channel: Int) {
  require layout.width() >= 1 and layout.view.row.has(channel) and layout.page_count() == 1

  claim layout.plan().has(channel)

  no_channel_is_out_of_reach(layout, channel)
}

// A removal takes the same channel from the views as from the groups' members.
pub proof fn removal_keeps_views_right(
  before: Layout,
  now: Layout,
  old_mix: Mix,
  mix: Mix,
  channel: Int,
) {
  require before.is_of(old_mix) and mix.is_removal_on(channel, old_mix)
  require now.has_unpinned_channel(channel, before) and now.has_rows_without(channel, before)

  claim now.is_of(mix)
}

proof fn filter_groups(views: [View], layout: Layout) {
  require every view in views { layout.is_open(view.group) == not view.is_empty_group() }

  claim groups_of(views.filter(view => not view.is_empty_group()))
    == groups_of(views).filter(group => layout.is_open(group))
}

// The fader that isn't pinned, and has `rank` others like it to its left.
spec fn unpinned_fader(pins: [Int?], rank: Int) -> Int {
  claim if 0 <= rank < pins.count(pin => pin is none) {
    0 <= result < pins.size
      and pins[result] is none
      and pins[..result].count(pin => pin is none) == rank
  }

  if pins.is_empty() { return 0 }
  rest = pins[..pins.size - 1]
  if rank < rest.count(pin => pin is none) { unpinned_fader(rest, rank) } else { rest.size }
}
