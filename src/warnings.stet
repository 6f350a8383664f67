// Finds the changes that the user should be warned of.
import ./description { Sample }
import ./dna { Base }
import ./messages
import ./variants { Planted }

// A change that slides this far keeps random substitutions out of enough bases to warn of.
const min_warned_slide = 10

// Returns a line for each change that keeps the sample's random substitutions out of a repeat.
pub fn for_sample(reference: [Base], sample: Sample, planted: Planted) -> List<Text> {
  proved require variants.has_true_answers(reference, planted)

  // These claims spell out the 10 on purpose, so that a slip in the constant would break them.
  claim result.size
    == if sample.random_substitutions == 0 {
      0
    } else {
      planted.variants.count(variant => variants.can_slide(reference, variant.change, 10))
    }

  // With no warning, no change keeps them out of a base that's more than 10 from where it was put.
  claim if sample.random_substitutions > 0 and result.is_empty() {
    every variant in planted.variants {
      every at in 0..reference.size {
        if variants.takes_up(reference, variant.change, at) {
          variant.change.splice.start - 10 <= at < variant.change.splice.end + 10
        }
      }
    }
  }

  if sample.random_substitutions == 0 { return [] }
  planted.variants
    .filter(variant => variant.slide() >= min_warned_slide)
    .map(variant => messages.slide_warning(sample.name, variant))
}
