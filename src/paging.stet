// Cutting a long list into pages.

const page_size = 20

// Page `number` of `count` has the items from `start` up to `end`.
pub data Page { number: Size, count: Size, start: Size, end: Size }

// A page that's out of range gets the nearest one.
pub fn Page.new(wanted: Int, item_count: Size) -> Page {
  count = max(1, item_count.ceil_div(page_size))
  number = wanted.clamp(1, count)
  Page { number, count, start: (number - 1) * page_size, end: min(number * page_size, item_count) }
}
