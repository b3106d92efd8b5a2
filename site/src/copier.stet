// The clipboard, behind a port so that a test can refuse it. A page test can't replace Stet's own.

pub port Copier {
  write(text: Str) within forever -> copied | refused
}

pub data BrowserCopier {}

pub BrowserCopier is Copier {
  fn write(self, text: Str) -> Copier.write {
    claim (result is :copied) == (Clipboard.write(text) returned true)

    if await Clipboard.write(text) { :copied } else { :refused }
  }
}
