// A print is buried if later ones leave no patch of it, 4 cm across, to point at.
import ./print { Print }
import ./uncovered { patch_on }

pub fn find(prints: [Print]) -> List<Size> {
  claim every index in 0..prints.size { result.has(index) == (patch_on(prints, index) is none) }

  var buried = List<Size>()
  for index in 0..prints.size {
    if patch_on(prints, index) is none { buried.push(index) }
  }

  buried
}
