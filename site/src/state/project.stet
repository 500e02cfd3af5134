import ../rules/edition { editions_of }
import ../rules/sample

pub var guide = sample.card_renewal
pub live editions = editions_of(@guide)
