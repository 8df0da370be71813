// What's worked out from a carving and a loop, and kept until one of them changes.
import ./carving { Carving }
import ./hollows { Hollow }
import ./overlay { Overlay }
import ./rocking { Rocking }
import ./survey { Survey }
import ./track { Track }

pub type Chart { pub readonly hollows: List<Hollow>, pub readonly overlay: Overlay }

// `laid` is the carving's track, which is slow to lay again.
pub fn Chart.new(carved: Carving, laid: Track, tilts: Rocking) -> Chart {
  claim identical(result.hollows, hollows.of(carved))
  claim result.overlay.survey.track == laid and result.overlay.survey.rocking == tilts

  Chart { hollows: hollows.of(carved), overlay: Overlay(Survey(laid, tilts)) }
}

pub fn Chart.rock(edit self, tilts: Rocking) {
  claim identical(@hollows, old @hollows)
  claim @overlay.survey.track == old @overlay.survey.track and @overlay.survey.rocking == tilts

  @overlay = Overlay(Survey(@overlay.survey.track, tilts))
}
