"""Watches what --keep and --exact ask a run to report: the kept statements and the held variables."""
from held_variables import held_variables, scopes_of
from kept_statements import report_statements
from script_frames import frames_to_failure
from statement_probes import Reached, with_probes


class NoStatement(Exception):
    """Has the span of lines that meets none."""


class CauseWatch:
    """Its `code` has the probes, so that's the code to run."""

    def __init__(self, code, outline, watch):
        self.outline, self.is_exact = outline, watch.exact
        self.listed = set()
        for span in watch.lines:
            if not (statements := outline.covering(span)):
                raise NoStatement(span)
            self.listed |= statements
        self.code, self.reached = with_probes(code, outline, self.listed) if self.listed else (code, Reached())

    def kept(self, failing):
        # These need no probes, since the failure shows that they ran.
        failed = {failing, *self.outline.around(failing)} if self.is_exact else set()
        return report_statements(self.outline, self.listed | failed, self.reached.among(self.listed) | failed)

    def held(self, failing, raised):
        if not self.is_exact:
            return []
        scopes = scopes_of(frames_to_failure(raised, self.code.co_filename), self.code)
        return held_variables(failing, self.outline.around(failing), scopes)
