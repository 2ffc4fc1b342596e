// The shapes of the islands and their districts. They're only for drawing.
import random
import ../rules/geometry { Point, point }
import ../rules/islands { District, Island }
import ./paths

pub const island_shapes: List<Text> = Island.all.map(island => paths.outline(coast(island)))
pub const district_shapes: List<Text> = District.all.map(district => paths.outline(area(district)))

// Each island's capes and bays, clockwise, as pairs of x and y. Every pier is among them.
table corners(island: Island) -> Str {
  :veyra  => "392,102 424,62 500,54 556,78 632,58 700,84 756,120 770,178 728,220 672,212 652,260 590,272 548,238 540,182 488,172 425,155"
  :emba   => "850,108 892,76 950,96 966,150 932,196 880,205 848,165"
  :maruna => "495,365 528,328 590,335 634,346 676,330 712,336 762,310 815,345 810,395 764,430 718,446 708,492 660,525 608,510 598,460 546,436 506,406"
  :senna  => "280,254 335,235 382,266 372,328 405,385 396,444 345,455 306,418 310,356 278,312"
  :tolo   => "885,440 926,412 970,436 980,488 940,530 894,520 874,480"
  :orosa  => "430,625 476,586 540,600 588,612 640,598 716,584 774,610 806,654 865,680 886,734 830,764 768,748 716,698 652,706 592,738 532,712 462,712 448,668"
  :quilo  => "234,622 275,590 326,600 345,650 324,700 266,702 226,672"
}

fn coast(island: Island) -> List<Point> {
  var shore = List<Point>()
  for pair in corners(island).words() {
    (x, y) = pair.cut(',')
    shore.push(point(x.to_int() else panic("an x"), y?.to_int() else panic("a y")))
  }

  var rng = random.new(u64(Int(island) + 7))
  for _ in 0..3 {
    var finer = List<Point>()
    for i, from in shore {
      to = shore[(i + 1) % shore.size]
      finer.extend([
        from,
        from.toward(to, 0.5) + (to - from).turned_right() * ((rng.float() - 0.5) * 0.42),
      ])
    }

    shore = finer
  }

  shore
}

// A district is the part of its island that's nearer to its town than to any other.
fn area(district: District) -> List<Point> {
  var shape = coast(district.island)
  for other in District.all {
    if other != district and other.island == district.island {
      shape = nearer_part(shape, district.town, other.town)
    }
  }

  shape
}

fn nearer_part(shape: [Point], town: Point, other: Point) -> List<Point> {
  (middle, inward) = (town.toward(other, 0.5), town - other)
  var kept = List<Point>()
  for i, from in shape {
    to = shape[(i + 1) % shape.size]
    (from_depth, to_depth) = ((from - middle).dot(inward), (to - middle).dot(inward))
    if from_depth >= 0.0 { kept.push(from) }
    if (from_depth >= 0.0) != (to_depth >= 0.0) {
      kept.push(from.toward(to, from_depth / (from_depth - to_depth)))
    }
  }

  kept
}
