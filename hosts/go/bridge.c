// Passes the library's operations on to Go.
#include "_cgo_export.h"

// An operation is given no context, but it runs on the thread of the call that it belongs to.
static _Thread_local uintptr_t session;

// Returns NULL, or why the library stopped.
const char *call_library(uintptr_t handle, bool is_preview, waves_Heap *heap,
                         waves_MachineSlice machines, const waves_Settings *settings,
                         waves_ReportOrInvalidMachine *result) {
  uintptr_t outer = session;  // A callback may make a call of its own.
  session = handle;
  int status = is_preview ? waves_try_preview(heap, machines, settings, result)
                          : waves_try_run(heap, machines, settings, result);
  session = outer;
  return status == waves_RETURNED ? NULL : waves_stopped();
}

waves_TextListOrFleetError waves_Fleet_down(void) {
  waves_TextListOrFleetError answer = {.kind = waves_TextListOrFleetError_failed};
  if (wavesDown(session, &answer.ok, &answer.failed)) answer.kind = waves_TextListOrFleetError_ok;
  return answer;
}

waves_BoolOrFleetError waves_Fleet_may_be_down(waves_TextSlice outage) {
  waves_BoolOrFleetError answer = {.kind = waves_BoolOrFleetError_failed};
  if (wavesMayBeDown(session, outage, &answer.ok, &answer.failed)) {
    answer.kind = waves_BoolOrFleetError_ok;
  }
  return answer;
}

waves_DurationOrFleetError waves_Fleet_time_left(void) {
  waves_DurationOrFleetError answer = {.kind = waves_DurationOrFleetError_failed};
  if (wavesTimeLeft(session, &answer.ok, &answer.failed)) {
    answer.kind = waves_DurationOrFleetError_ok;
  }
  return answer;
}

waves_BoolOrFleetError waves_Fleet_confirm(waves_MachineSlice wave) {
  waves_BoolOrFleetError answer = {.kind = waves_BoolOrFleetError_failed};
  if (wavesConfirm(session, wave, &answer.ok, &answer.failed)) {
    answer.kind = waves_BoolOrFleetError_ok;
  }
  return answer;
}

waves_RestartResultListOrFleetError waves_Fleet_restart(waves_MachineSlice wave) {
  waves_RestartResultListOrFleetError answer = {.kind = waves_RestartResultListOrFleetError_failed};
  if (wavesRestart(session, wave, &answer.ok, &answer.failed)) {
    answer.kind = waves_RestartResultListOrFleetError_ok;
  }
  return answer;
}

waves_NothingOrFleetError waves_Fleet_announce(waves_MachineListSlice waves) {
  waves_NothingOrFleetError answer = {.kind = waves_NothingOrFleetError_failed};
  if (wavesAnnounce(session, waves, &answer.failed)) answer.kind = waves_NothingOrFleetError_ok;
  return answer;
}
