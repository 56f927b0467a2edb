// Decides which channel belongs on each fader. It knows nothing of values or hands.

import ./problem { Problem }

pub type Layout {
  fader_count: Size,
  channel_count: Size,
  // The channel on the first fader.
  first: Size = 0,
} where fader_count >= 1

pub fn Layout.new(fader_count: Size, channel_count: Size) -> Layout {
  Layout { fader_count, channel_count }
}

// The channel that belongs on each fader, or none if there aren't enough to fill the page.
pub fn Layout.plan(self) -> List<Int?> {
  List.filled_by(@fader_count, fader => {
    if @first + fader < @channel_count { @first + fader } else { none }
  })
}

pub fn Layout.page(self) -> Int { @first / @fader_count }

// Even a desk with no channels has one page.
pub fn Layout.page_count(self) -> Int { max(@channel_count.ceil_div(@fader_count), 1) }

pub fn Layout.go_to_page(edit self, page: Int) fails Problem {
  if not 0 <= page < @page_count() { fail :no_such_page(page) }
  @first = page * @fader_count
}

pub fn Layout.next_page(edit self) {
  if @page() + 1 < @page_count() { @first += @fader_count }
}

pub fn Layout.previous_page(edit self) {
  if @page() > 0 { @first -= @fader_count }
}
