// What the panel shows. It's always beside the diagram on a wide screen, and is a sheet otherwise.

pub type Topic = calls

pub var topic: Topic? = none

pub fn open(next: Topic) { @topic = next }

pub fn close() { @topic = none }
