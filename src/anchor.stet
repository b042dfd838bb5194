// Chooses the anchor, which is the published week that the newest is spliced onto.
import ./panel { Panel }

// Returns the anchor's position in the window. If only a few products joined it to the newest week,
// they alone would set the index.
pub fn find_anchor(panel: Panel, has_index: [Bool], min_links: Int) -> Size {
  latest_joined(panel, has_index, min_links)
    else best_joined(panel, has_index, min_links)
    else panic("a week with links is connected to a published one")
}

// Returns the latest week with an index that `fewest` products join the newest to.
fn latest_joined(panel: Panel, has_index: [Bool], fewest: Int) -> Size? {
  connected = panel.connected(fewest)
  for slot, is_connected in reverse connected[..connected.size - 1] {
    if is_connected and has_index[slot] { return slot }
  }

  none
}

// Finds the anchor for the largest number of products below `limit` that has one. Whatever one
// number reaches, a smaller one does too, so this needn't try them all.
fn best_joined(panel: Panel, has_index: [Bool], limit: Int) -> Size? {
  most = List
    .filled_by(limit - 1, at => at + 1)
    .partition_point(fewest => latest_joined(panel, has_index, fewest) is not none)
  latest_joined(panel, has_index, most)
}
