# A sample of what each system keeps for itself.

system windows windows Windows
  reserve modifiers Meta
  reserve letter Alt+Tab Alt+Shift+Tab Ctrl+Alt+Tab Alt+F4 Alt+Space Alt+Escape
  reserve letter Ctrl+Escape Ctrl+Shift+Escape Ctrl+Alt+Delete F10 Shift+F10
  reserve position Ctrl+Shift+0

system macos mac macOS
  reserve letter Meta+Q Meta+Shift+Q Meta+Ctrl+Q Meta+H Meta+Alt+H Meta+M Meta+Alt+D Meta+?
  reserve letter Meta+Tab Meta+Shift+Tab Meta+Space Ctrl+Space Meta+Alt+Escape Meta+` F11
  reserve position Meta+Shift+3 Meta+Shift+4 Meta+Shift+5

system gnome linux GNOME
  reserve modifiers Meta
  reserve letter Alt+Tab Alt+Shift+Tab Alt+F2 Alt+F4 Alt+Space Ctrl+Alt+Delete Ctrl+Alt+T
  reserve letter Ctrl+Shift+U Ctrl+Alt+ArrowLeft Ctrl+Alt+ArrowRight
  reserve position Alt+`
