// One line of a supplement.
import server/store
import ./amounts { Amounts }
import ./fields { Label }

pub type Line { pub readonly description: Label, pub readonly requested: Amounts }
pub Line is store.Row
pub Line is Equal

pub fn Line.new(description: Label, requested: Amounts) -> Line { Line { description, requested } }
