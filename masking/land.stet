// The districts and the excluded areas, which say where a site may be put.

import ../geometry/dividing { traces_polygons }
import ../geometry/index { Finder }
import ../geometry/plane { Bounds, Point }
import ../geometry/polygon { Edge, Polygon, side_of }
import ../geometry/region { Region }
import ../geometry/seam { is_excluded, is_within }

// A district has several parts if it has islands or exclaves.
pub data District { name: Text, parts: List<Polygon> }

// A point belongs to the first district that has it, inside or on its border.
pub spec fn belongs_to(districts: [District], district: Int, point: Point) -> Bool {
  0 <= district < districts.size
    and side_of(districts[district].parts, point) != :outside
    and every earlier in 0..district { side_of(districts[earlier].parts, point) == :outside }
}

// The district that a point belongs to, if there is one.
pub spec fn home_of(districts: [District], point: Point) -> Int? {
  claim every district in 0..districts.size {
    (result == district) == belongs_to(districts, district, point)
  }

  districts.find_where(district => side_of(district.parts, point) != :outside)
}

// A border or a shore isn't permitted, since another program could put it on the wrong side. A seam
// has no wrong side.
pub spec fn is_permitted(
  districts: [District],
  excluded: [Polygon],
  district: Int,
  point: Point,
) -> Bool {
  belongs_to(districts, district, point)
    and is_within(districts[district].parts, point)
    and not is_excluded(excluded, point)
}

pub type Land {
  pub readonly districts: ProofOnly<List<District>>,
  pub readonly excluded: Region,
  regions: List<Region>,
  finder: Finder,
}
  claim @regions.size == @districts.size
    and @finder.boxes.size == @regions.size
    and every at, region in @regions {
      region.polygons == @districts[at].parts and @finder.boxes[at] == region.extent()
    }

pub fn Land.new(districts: [District], excluded: [Polygon]) -> Land {
  claim result.districts == districts and result.excluded.polygons == excluded

  regions = districts.map(district => Region(district.parts))
  finder = Finder(regions.map(region => region.extent()))
  Land { districts: proof_only(districts), excluded: Region(excluded), regions, finder }
}

// The position, in the list of districts, of the one that a point belongs to.
pub fn Land.district_of(self, point: Point) -> Size? {
  claim match result {
    some(district) => belongs_to(@districts, district, point)
    none => every district in @districts { side_of(district.parts, point) == :outside }
  }

  holders = @finder.near(Bounds.at(point)).filter(at => @regions[at].side(point) != :outside)
  prove every at in 0..@districts.size {
    holders.has(at) == (side_of(@districts[at].parts, point) != :outside)
  }

  holders.min()
}

// A rectangle around a district.
pub fn Land.extent_of(self, district: Size) -> Bounds {
  require district < @regions.size
  claim every point: Point {
    result.has(point) or not belongs_to(@districts, district, point)
  }

  @regions[district].extent()
}

// Whether a site from this district may be put at this point.
pub fn Land.permits(self, district: Size, point: Point) -> Bool {
  require district < @regions.size
  claim result == is_permitted(@districts, @excluded.polygons, district, point)

  @regions[district].surrounds(point)
    and not @excluded.excludes(point)
    and @finder.near(Bounds.at(point))
      .all(at => at >= district or @regions[at].side(point) == :outside)
}

// The borders and shores near `window`. Inside it, `permits` only changes its answer at one of
// them.
pub fn Land.edges_near(self, window: Bounds) -> List<Edge> {
  claim traces_polygons(result, window, @excluded.polygons)
  claim every district in @districts { traces_polygons(result, window, district.parts) }

  var edges = @excluded.edges_near(window)
  near = @finder.near(window)
  for done, at in near {
    invariant every district in near[..done] {
      traces_polygons(edges, window, @districts[district].parts)
    }

    edges.append(@regions[at].edges_near(window))
  }

  prove every at, district in @districts { traces_polygons(edges, window, district.parts) } by {
    cases near.has(at)
  }

  edges
}
