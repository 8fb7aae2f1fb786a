import ../autoplay
import ../round { Round }

test "everyone who arrives has a figure of their own points, in view and near them" {
  set_time_limit(120s)
  var round = Round(each(0..3))
  while not round.is_over() {
    autoplay.play(edit round)
    round.tick()
    walkers = round.street.walkers
    arriving = walkers.filter(walker => walker.award is not none and walker.depth() < 14.4)
    for camera in Camera.all {
      figures = figures_of(walkers, camera, 0.0)
      expect figures.map(figure => figure.award.points()).sorted()
        == arriving.map(walker => walker.points()).sorted()
      for figure in figures {
        expect 0.0 < figure.at.x < 32.0 and 0.0 < figure.at.y < 18.0
        expect arriving.any(walker => {
          walker.award == figure.award and walker.position().distance_to(figure.at) < 4.5
        })
      }
    }
  }
}
