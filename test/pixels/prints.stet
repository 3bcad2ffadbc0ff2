// The prints that the checks draw.
import ./pixel { Pixel }
import /site/src/art/print { PrintPicture }
import /site/src/rules/look { Flaw, Look }
import /site/src/rules/papers { Paper }
import /site/src/rules/people { Sitting }

pub fn on_each_paper(sitting: Sitting) -> List<Sitting> {
  Paper.all.map(paper => Sitting { ..sitting, paper })
}

pub fn svg_of(sitting: Sitting, flaws: List<Flaw>) -> Text {
  PrintPicture.html(sitting, Look { flaws }, 1).xml()
}

pub fn frame_of(bitmap: [Pixel], top: Int) -> List<Pixel> {
  bitmap.filter(pixel => 6 <= pixel.x < 106 and top <= pixel.y < top + 100)
}
