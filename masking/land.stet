// The districts and the excluded areas, which say where a site may be put.

import ../geometry/dividing {
  is_same_for_polygon, far_polygon_is_traced, polygons_decide_group, traces_polygon,
  traces_polygons,
}
import ../geometry/exclusions { AreaChoice, Exclusions }
import ../geometry/index { Finder }
import ../geometry/plane { Bounds, Point }
import ../geometry/polygon { Edge, Polygon, side_of, touches }
import ../geometry/region { Region }
import ../geometry/seam { excludes, is_excluded, is_within }
import ../geometry/shape { Shape }

// A district has several parts if it has islands or exclaves.
pub data District { name: Text, parts: List<Polygon> }

// A point belongs to the first district that has it, inside or on its border.
pub spec fn belongs_to(districts: [District], district: Int, point: Point) -> Bool {
  0 <= district < districts.size
    and side_of(districts[district].parts, point) != :outside
    and every earlier in 0..district { side_of(districts[earlier].parts, point) == :outside }
}

// The district that a point belongs to, if there is one.
pub spec fn home_of(districts: [District], point: Point) -> Int? {
  claim every district in 0..districts.size {
    (result == district) == belongs_to(districts, district, point)
  }

  districts.find_where(district => side_of(district.parts, point) != :outside)
}

// A border or a shore isn't permitted, since another program could put it on the wrong side. A seam
// has no wrong side.
pub spec fn is_permitted(
  districts: [District],
  excluded: [Polygon],
  district: Int,
  point: Point,
) -> Bool {
  belongs_to(districts, district, point)
    and is_within(districts[district].parts, point)
    and not is_excluded(excluded, point)
}

// A district's part, by its position in that district's list.
data PartId { district: Size, at: Size }

pub type Land {
  pub readonly districts: ProofOnly<List<District>>,
  pub readonly excluded: Exclusions,
  regions: List<Region>,

  // Whole districts aren't indexed, since one with scattered parts would be near to everything.
  parts: List<PartId>,
  part_finder: Finder,
}
  claim @regions.size == @districts.size and every district, region in @regions {
    region.parts.polygons == @districts[district].parts and lists_parts(@parts, district, region)
  }
  claim @part_finder.boxes.size == @parts.size and every i, part in @parts {
    is_part_of(@regions, part)
      and @part_finder.boxes[i] == @regions[part.district].parts.items[part.at].extent()
  }

spec fn lists_parts(parts: [PartId], district: Size, region: Region) -> Bool {
  every at in 0..region.parts.items.size { parts.has(PartId { district, at }) }
}

spec fn is_part_of(regions: [Region], part: PartId) -> Bool {
  part.district < regions.size and part.at < regions[part.district].parts.items.size
}

pub fn Land.new(districts: [District], excluded: [Polygon]) -> Land {
  claim result.districts == districts and result.excluded.polygons() == excluded

  var regions = List<Region>(), parts = List<PartId>()
  for district, whole in districts {
    invariant regions.size == district and every done, region in regions {
      region.parts.polygons == districts[done].parts and lists_parts(parts, done, region)
    }

    invariant every part in parts { is_part_of(regions, part) }

    regions.push(Region(whole.parts))
    parts.append(List.filled_by(whole.parts.size, at => PartId { district, at }))
  }

  part_finder = Finder(parts.map(part => regions[part.district].parts.items[part.at].extent()))
  Land {
    districts: proof_only(districts),
    excluded: Exclusions(excluded),
    regions,
    parts,
    part_finder,
  }
}

fn Land.shape_of(self, part: PartId) -> read Shape {
  proved require is_part_of(@regions, part)
  claim result.polygon == @districts[part.district].parts[part.at]

  @regions[part.district].parts.items[part.at]
}

fn Land.parts_near(self, window: Bounds) -> List<PartId> {
  claim every part in result { is_part_of(@regions, part) }
  claim every district, whole in @districts {
    every at, polygon in whole.parts {
      (any part in result { part.district == district and part.at == at })
        or every point: Point { not (window.has(point) and touches(polygon, point)) }
    }
  }

  near = @part_finder.near(window).map(i => @parts[i])
  prove every district, region in @regions {
    every at, shape in region.parts.items {
      near.has(PartId { district, at }) or not shape.extent().overlaps(window)
    }
  }

  near
}

// The position, in the list of districts, of the one that a point belongs to.
pub fn Land.district_of(self, point: Point) -> Size? {
  claim match result {
    some(district) => belongs_to(@districts, district, point)
    none => every district in @districts { side_of(district.parts, point) == :outside }
  }

  near = @parts_near(Bounds.at(point))
  var first: Size? = none
  for done, part in near {
    invariant if first is some(district) {
      district < @districts.size and side_of(@districts[district].parts, point) != :outside
    }

    invariant every seen in near[..done] {
      not touches(@districts[seen.district].parts[seen.at], point)
        or (first is some(district) and district <= seen.district)
    }

    if first is some(district) and district <= part.district { continue }
    if @shape_of(part).side(point) != :outside { first = part.district }
  }

  first
}

// A rectangle around a district.
pub fn Land.extent_of(self, district: Size) -> Bounds {
  require district < @regions.size
  claim every point: Point {
    result.has(point) or not belongs_to(@districts, district, point)
  }

  @regions[district].parts.extent()
}

// An excluded point comes with the position of an area that rules it out.
pub type Verdict = permitted | excluded(area: Size) | not_in_district

// Whether a site from this district may be put at this point, and if not, why.
pub fn Land.judge(self, district: Size, point: Point, choice: AreaChoice) -> Verdict {
  require district < @regions.size
  claim (result == :permitted) == is_permitted(@districts, @excluded.polygons(), district, point)
  claim if result is :excluded(area) {
    area < @excluded.polygons().size and excludes(@excluded.polygons()[area], point)
  }

  if not @regions[district].surrounds(point) { return :not_in_district }
  if @excluded.area_at(point, choice) is some(area) { return :excluded(area) }
  if @is_in_earlier(district, point) { :not_in_district } else { :permitted }
}

pub fn Land.permits(self, district: Size, point: Point) -> Bool {
  require district < @regions.size
  claim result == is_permitted(@districts, @excluded.polygons(), district, point)

  @judge(district, point, :first_found) == :permitted
}

fn Land.is_in_earlier(self, district: Size, point: Point) -> Bool {
  proved require district < @regions.size
  claim result
    == any earlier in 0..district { side_of(@districts[earlier].parts, point) != :outside }

  @parts_near(Bounds.at(point))
    .any(part => part.district < district and @shape_of(part).side(point) != :outside)
}

// The edges near `window`: borders, shores and seams. Inside it, `permits` only changes its answer
// at one of them.
pub fn Land.edges_near(self, window: Bounds) -> List<Edge> {
  claim traces_polygons(result, window, @excluded.polygons())
  claim every district in @districts { traces_polygons(result, window, district.parts) }

  var edges = @excluded.edges_near(window)
  near = @parts_near(window)
  for done, part in near {
    invariant every seen in near[..done] {
      traces_polygon(edges, window, @districts[seen.district].parts[seen.at])
    }

    edges.append(@shape_of(part).edges_near(window))
  }

  prove every district, whole in @districts {
    every at, polygon in whole.parts { traces_polygon(edges, window, polygon) }
  } by {
    if not any part in near { part.district == district and part.at == at } {
      far_polygon_is_traced(edges, window, polygon)
    }
  }

  edges
}

pub proof fn both_are_permitted(
  districts: [District],
  excluded: [Polygon],
  district: Int,
  a: Point,
  b: Point,
) {
  require every area in excluded { is_same_for_polygon(area, a, b) }
  require every whole in districts {
    every part in whole.parts { is_same_for_polygon(part, a, b) }
  }

  claim is_permitted(districts, excluded, district, a)
    == is_permitted(districts, excluded, district, b)

  prove every whole in districts {
    side_of(whole.parts, a) == side_of(whole.parts, b)
      and is_within(whole.parts, a) == is_within(whole.parts, b)
  } by {
    polygons_decide_group(whole.parts, a, b)
  }
}
