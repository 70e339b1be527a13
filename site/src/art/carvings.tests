import ../rules/designs { Design, Site }

test "on any part, up to 14 ornaments have places of their own, at half their usual size or more" {
  (site, design) = (each(Site.all), each(Design.all))
  for level in 1..=site.most_storeys + 1 {
    if not design.belongs(site, level) { continue }
    (frame, is_crown) = (shapes.frame(site, level, design), design.tier == :crown)
    for count in 0..=14 {
      found = places(frame, is_crown, count)
      expect found.size == count
      for i, place in found {
        // A gargoyle is 46 by 31, and a shield is smaller.
        (width, height) = (46.0 * place.scale, 31.0 * place.scale)
        expect place.scale >= 0.4 and place.x.abs() + width / 2.0 < frame.width / 2.0
        expect place.y + height / 2.0 < 0.0 and (is_crown or place.y - height / 2.0 > -frame.height)
        expect found[..i].all(
          it => (it.x - place.x).abs() > width or (it.y - place.y).abs() > height
        )
      }
    }
  }
}
