// The plans that have been replaced, which the Recipes menu lists.
import storage
import ../rules/keeping { Kept, with_newest }
import ../rules/plan { Plan }

live saved = storage.slot("earlier", List<Kept>())

pub live kept = @saved.value
pub live is_unreadable = @saved.is_unreadable

// Returns false if the browser wouldn't save the list.
pub fn keep(plan: Plan) -> Bool {
  newest = Kept { plan, replaced_at: Clock.now() }
  @saved.change(list => list = with_newest(list, newest))
  not @saved.has_failed
}
