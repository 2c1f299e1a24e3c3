// The peaks of a solved beam's shear, moment and sag. They're costly to find, so they're found once
// for all the sections of a report that use them.
import ./answer { Answer }
import ./beam { Span }
import ./peaks { Survey }

pub data Surveys { shear: Survey, moment: Survey, sag: Survey }

pub fn Surveys.of(found: Answer) -> Surveys {
  Surveys {
    shear: peaks.survey(found.curve(piece => piece.shear)),
    moment: peaks.survey(found.curve(piece => piece.moment)),
    sag: peaks.survey(found.curve(piece => piece.sag)),
  }
}

// The same, for one span or overhang alone.
pub data SpanSurveys { span: Span, surveys: Surveys }

pub fn Surveys.on(self, span: Span) -> SpanSurveys {
  stretch = span.stretch
  surveys = Surveys {
    shear: @shear.part(stretch),
    moment: @moment.part(stretch),
    sag: @sag.part(stretch),
  }

  SpanSurveys { span, surveys }
}
