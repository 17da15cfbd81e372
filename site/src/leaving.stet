// The question before a reload or a closed tab would lose some work.
import router

pub helper ask_while(has_unsaved_work: Bool) {
  task ask_before_leaving {
    run while has_unsaved_work

    await router.ask_before_leaving("Leave without saving?")
  }
}
