// When the toppling reaches each part of a tree of paths. `parents` has each path's parent, which
// comes before it, and times are counted from the push.
import ./units { Micros }

pub fn is_tree(parents: [Size?]) -> Bool {
  every path, parent in parents { (parent else -1) < path }
}

// When the last tile of each path is struck.
pub fn arrivals(parents: [Size?], durations: [Micros]) -> List<Micros> {
  require is_tree(parents), durations.size == parents.size
  claim result.size == parents.size
  claim every path, parent in parents {
    result[path] == durations[path] + if parent is some(earlier) { result[earlier] } else { 0 }
  }

  var times = List<Micros>()
  for path, parent in parents {
    start = if parent is some(earlier) { times[earlier] } else { 0 }
    times.push(start + durations[path])
  }

  times
}

// The paths that no other path follows.
pub fn finales(parents: [Size?]) -> List<Size> {
  claim every path in 0..parents.size { result.has(path) == not parents.has(path) }
  claim every path in result { path < parents.size }

  var is_followed = List.filled(parents.size, false)
  for done, parent in parents {
    invariant every path in 0..parents.size { is_followed[path] == parents[..done].has(path) }

    if parent is some(earlier) { is_followed[earlier] = true }
  }

  var found = List<Size>()
  for path in 0..parents.size {
    invariant every each in 0..parents.size {
      found.has(each) == (each < path and not is_followed[each])
    }

    if not is_followed[path] { found.push(path) }
  }

  found
}

// For each path, the latest arrival of it and all the paths that it leads to. To delay the path is
// to delay that arrival.
pub fn latest_beyond(parents: [Size?], times: [Micros]) -> List<Micros> {
  require is_tree(parents), times.size == parents.size
  claim result.size == times.size
  claim every path, time in times { result[path] >= time }
  claim every path, parent in parents {
    if parent is some(earlier) { result[earlier] >= result[path] }
  }

  claim every latest in result { times.has(latest) }

  var latest = copy times
  for path, parent in reverse parents {
    if parent is some(earlier) { latest[earlier] = max(latest[earlier], latest[path]) }
  }

  latest
}

pub data Span { first: Micros, last: Micros }

pub fn Span.length(self) -> Micros { @last - @first }

// For each path, the first and the last arrival of the finales that it leads to, or else its own.
pub fn landings(parents: [Size?], times: [Micros]) -> List<Span> {
  require is_tree(parents), times.size == parents.size

  var spans = latest_beyond(parents, times).map(last => Span { first: last, last })
  for path, parent in reverse parents {
    if parent is some(earlier) {
      spans[earlier].first = min(spans[earlier].first, spans[path].first)
    }
  }

  spans
}

// Which paths are early: those that lead only to arrivals more than `tolerance` before the last.
pub fn early_paths(parents: [Size?], times: [Micros], tolerance: Micros) -> List<Bool> {
  require is_tree(parents), times.size == parents.size, not times.is_empty()
  claim result.size == times.size

  // So a path that leads to the last arrival is never early, however many forks lie between.
  claim every path, time in times {
    if result[path] {
      any later in times { later - time > tolerance }
    }
  }

  claim every path, parent in parents {
    if parent is some(earlier) and result[earlier] { result[path] }
  }

  last = times.max() else panic("there are times")
  latest_beyond(parents, times).map(latest => last - latest > tolerance)
}

// How long after the first of these times the last one comes.
pub fn spread(times: [Micros]) -> Micros {
  require not times.is_empty()
  claim every first in times {
    every last in times { last - first <= result }
  }

  claim any first in times {
    any last in times { last - first == result }
  }

  (times.max() else panic("there are times")) - (times.min() else panic("there are times"))
}
