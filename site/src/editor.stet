// Which form is open, if any.
import ./rules/estate { AppId, LinkId, ServerId }

// A form whose id is none adds something new.
pub type Subject = app(AppId?) | server(ServerId?) | link(LinkId?) | settings

pub fn Subject.is_new(self) -> Bool { self is :app(none) | :server(none) | :link(none) }

pub var subject: Subject? = none

// The form starts afresh whenever this changes.
pub var times_opened = 0

pub fn open(next: Subject) {
  @subject = next
  @times_opened += 1
}

pub fn close() { @subject = none }
