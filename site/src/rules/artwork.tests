import ./helpers { figure_of, winner_of }
import ./samples { Sample }
import ./search { Search }

test "the outline passes through each star, and the close-up shows it as it was drawn" {
  boat = figure_of(Sample.boat.strokes())
  stars = winner_of(Search(boat, Set(), [])).stars
  picture = Artwork(boat, stars)
  for i, star in stars {
    expect picture.points_at(Pose {}).any(point => point.distance(sky.position(star)) < 1e-6)
    seen = picture.close_up.pose().place(sky.position(star))
    expect seen.distance(boat.corners[i] * 0.74) < 40.0
  }
}
