// Decides which published week the newest is spliced onto, and the cap on that fit's weights.
import ./panel { Panel, is_linking, week_total }
import ./weights { Weighed, Weight, cut_to, week_cap }

// The anchor is that week's position in the window. `products` are the newest week's in the fit.
pub data Splice { anchor: Size, cap: Weight, products: List<Weighed> }

pub fn Splice.new(panel: Panel, has_index: [Bool], min_links: Int) -> Splice {
  require has_index.size == panel.slots, 1 <= min_links <= panel.links(has_index)
  claim is_capped(result, panel, min_links)

  // No product outweighs its part of those in both weeks, unless all the links weigh the same.
  claim result.cap * min_links <= week_total(
    panel.tracks.filter(track => track.covers(result.anchor)),
    panel.slots - 1,
    result.cap,
  )
    or every track in panel.tracks {
      not is_linking(track, has_index) or track.weight >= result.cap
    }

  anchor = find_anchor(panel, has_index, min_links)
  members = panel.members(has_index, anchor)
  cap = week_cap(members, min_links)
  Splice { anchor, cap, products: cut_to(cap, members) }
}

// The products have their tracks' weights, cut to a cap that's at most 1/`min_links` of the total.
pub spec fn is_capped(splice: Splice, panel: Panel, min_links: Int) -> Bool {
  total = week_total(panel.tracks, panel.slots - 1, splice.cap)
  splice.cap * min_links <= total
    and splice.products.sum(each => each.capped) == total
    and (any track in panel.tracks { track.weight <= splice.cap })
    and every each in splice.products {
      each.capped == min(each.weight, splice.cap) and any track in panel.tracks {
        track.product == each.product and track.weight == each.weight
      }
    }
}

// If only a few products joined the anchor to the newest week, they alone would set the index.
fn find_anchor(panel: Panel, has_index: [Bool], min_links: Int) -> Size {
  latest_joined(panel, has_index, min_links)
    else best_joined(panel, has_index, min_links)
    else panic("a week with links is connected to a published one")
}

// Returns the latest week with an index that `fewest` products join the newest to.
fn latest_joined(panel: Panel, has_index: [Bool], fewest: Int) -> Size? {
  connected = panel.connected(fewest)
  for slot, is_connected in reverse connected[..connected.size - 1] {
    if is_connected and has_index[slot] { return slot }
  }

  none
}

// Finds the anchor for the largest number of products below `limit` that has one. Whatever one
// number reaches, a smaller one does too, so this needn't try them all.
fn best_joined(panel: Panel, has_index: [Bool], limit: Int) -> Size? {
  most = List
    .filled_by(limit - 1, at => at + 1)
    .partition_point(fewest => latest_joined(panel, has_index, fewest) is not none)
  latest_joined(panel, has_index, most)
}
