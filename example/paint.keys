# The commands of a small paint program.

# One tool is in hand at a time, and "canvas" is on unless text is being typed. The mask and the
# transform box come and go beside the tools, so they can be on along with most of them.
modes brush eraser select move typing canvas mask transform
exclusive brush eraser select move typing
exclusive canvas typing
exclusive transform brush eraser typing
exclusive mask typing

command new New
  letter Primary+N
command open Open…
  letter Primary+O
command save Save
  letter Primary+S
command save-as Save As…
  letter Primary+Shift+S
command export Export…
  letter Primary+Alt+E
command about About

command undo Undo
  with redo Redo
  letter Primary+Z Primary+Y on windows
  letter Primary+Z Primary+Shift+Z
command cut Cut
  letter Primary+X
command copy Copy
  letter Primary+C
command paste Paste
  letter Primary+V
command select-all Select All
  letter Primary+A

command zoom-out Zoom Out
  with zoom-in Zoom In
  letter Primary+- Primary++
command zoom-fit Fit to Window
  position Primary+0
command full-screen Full Screen
  letter Meta+Ctrl+F on macos
  letter F11
command hide-edges Hide Edges
  letter Primary+H
command curves Curves…
  letter Primary+M

command brush-tool Brush
  in canvas
  letter B
command eraser-tool Eraser
  in canvas
  letter E
command select-tool Select
  in canvas
  letter M
command move-tool Move
  in canvas
  letter V
command text-tool Text
  in canvas
  letter T
command zoom-tool Zoom
  in canvas
  letter Z
command swap-colors Swap Colors
  in canvas
  letter X
command quick-mask Quick Mask
  in canvas
  letter Q

# These are for the left hand, wherever the letters are.
command turn-left Turn Left
  with turn-right Turn Right
  in canvas
  position A S

command brush-smaller Smaller Brush
  with brush-larger Larger Brush
  in brush eraser
  letter [ ]
command brush-softer Softer Brush
  with brush-harder Harder Brush
  in brush eraser
  letter Shift+[ Shift+]
command selection-shrink Shrink Selection
  with selection-grow Grow Selection
  in select
  letter [ ]

command invert-colors Invert Colors
  in canvas
  letter Primary+I
command invert-mask Invert Mask
  in mask
  letter Primary+I
command apply-transform Apply Transform
  in transform
  letter Enter

command bold Bold
  in typing
  letter Primary+B
command italic Italic
  in typing
  letter Primary+I
