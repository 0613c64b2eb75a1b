// Where the analyst is looking. The survey isn't part of this state, so no key can change it.
import ./survey { Coverage, Survey }

pub type App {
  // This depends only on the survey, so it's worked out once.
  pub readonly coverage: Frozen<List<Coverage>>,
  pub weights_row: Size = 0,
}

pub fn App.new(survey: Survey) -> App { App { coverage: Frozen.of(survey.coverage()) } }
