// Which of the page's dialogs are open. A report may be open over the log, or by itself.
import ./report { Report }

pub var is_help_open = false
pub var is_log_open = false
pub var opened_report: Report? = none

pub fn open_help() { @is_help_open = true }
pub fn close_help() { @is_help_open = false }

pub fn open_log() { @is_log_open = true }
pub fn close_log() { @is_log_open = false }

pub fn open_report(found: Report) { @opened_report = found }
pub fn close_report() { @opened_report = none }
