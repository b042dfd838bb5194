// Every category's series, which is all that's kept between runs.
import json { Json }
import ./catalog { Catalog }
import ./closing { RefusedWeek, RefusedWeeks, Request, close_weeks, listed_weeks }
import ./names { plain_form }
import ./notices { Notice, about_listings, about_sales, about_series }
import ./series { Entry, Rules, Series, extends }
import ./weights { Weighed }

pub type Publication { pub readonly rules: Rules, categories: Map<Text, Series> }
  claim every method { keeps_published(old self, self) }

pub Publication is Json { is_saved = true }

pub spec fn keeps_published(earlier: Publication, later: Publication) -> Bool {
  every category, was in earlier.categories {
    later.categories.get(category) is some(now) and extends(now.entries, was.entries)
  }
}

pub fn Publication.new(rules: Rules) -> Publication { Publication { rules, categories: Map() } }

// Leaves out those with nothing published, so that a misspelled one isn't reported forever.
pub fn Publication.category_names(self) -> List<Text> {
  claim every category: Text { result.has(category) == not @entries(category).is_empty() }

  @categories.keys().filter(category => not @entries(category).is_empty()).sorted()
}

pub fn Publication.entries(self, category: Str) -> [Entry] {
  if @categories.get(category) is some(series) { series.entries } else { [] }
}

pub fn Publication.last_weights(self, category: Str) -> List<Weighed> {
  if @categories.get(category) is some(series) { series.last_weights(@rules) } else { [] }
}

pub fn Publication.has_weeks_in_order(self) -> Bool {
  @categories.all((_, series) => series.has_weeks_in_order(@rules))
}

// Publishes the weeks that are due, and returns notices by category. If it fails with
// `RefusedWeeks`, other weeks may have been added, so the publication mustn't be saved.
pub fn Publication.publish(edit self, request: Request) -> List<(Text, Notice)> {
  var notices = List<(Text, Notice)>(), refused = List<RefusedWeek>()
  for category in request.ledger.categories() {
    last_closed = @categories.get(category)?.last_week()
    for notice in about_sales(request, category, last_closed) { notices.push((category, notice)) }
  }

  for category in @categories_to_update(request.catalog) {
    edit series = @categories.get_or_insert(category, Series.new())
    own = catch_up(edit series, @rules, request, category) catch failure {
      refused.extend(failure.weeks)
      continue
    }

    for notice in own { notices.push((category, notice)) }
  }

  if not refused.is_empty() { fail RefusedWeeks { weeks: refused } }
  notices.sorted_by(notice => notice.0[..])
}

// Returns the categories that are published or listed, in order. A saved one keeps its spelling. Of
// saved ones with the same plain form, only the first with the most published weeks carries on.
fn Publication.categories_to_update(self, catalog: Catalog) -> List<Text> {
  var spellings = Map<Text, Text>()
  for saved in @categories.keys().sorted_by(name => (-@entries(name).size, name[..])) {
    _ = spellings.get_or_insert(plain_form(saved), saved)
  }

  wanted = Set.of(@category_names().map(plain_form) + catalog.categories())
  wanted.map(name => spellings.get(name) else name).sorted()
}

fn catch_up(edit series: Series, rules: Rules, request: Request, category: Str) -> List<Notice> {
  claim extends(series.entries, old series.entries)

  listed = listed_weeks(request, category, series.last_week())
  published_before = series.entries.size
  if not listed.due.is_empty() { series.upgrade(rules) }
  screened_out = close_weeks(edit series, rules, request, category, listed.due)
  about_listings(listed, screened_out, series.entries[published_before..])
    + about_series(series, rules, request)
}
