// Reading and filling in the parts of a screen that several files test.
import test_tabs { BrowserTab, css }

const bucket_labels: [Str] = [
  "First trial bucket",
  "Last trial bucket",
  "First control bucket",
  "Last control bucket",
]

pub fn typed_buckets(tab: BrowserTab) -> List<Text> { bucket_labels.map(label => tab.value(label)) }

pub fn type_buckets(tab: BrowserTab, ends: [Str]) {
  for i, label in bucket_labels { tab.type(label, ends[i]) }
}

// The buckets that each clash card names.
pub fn caught_buckets(tab: BrowserTab) -> List<Text> {
  tab.texts(css(".caught")).map(it => Text(it.split_text(" · ").list()[3]))
}

pub fn toasts(tab: BrowserTab) -> List<Text> { tab.texts(css(".toast > span")) }

// Whether all of the target is between the top and the bottom of a window that's this high.
pub fn is_in_sight(tab: BrowserTab, target: Str, height: F64) -> Bool {
  box = tab.bounding_box(target)
  0.0 <= box.y and box.y + box.height <= height
}
