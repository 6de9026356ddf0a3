# Each layout has four rows, from the digits down. (^) is a dead key, and -- types nothing.
# On a Mac, Option types something on every key. These list only what people can't do without.

layout us ansi English (US)
  on windows gnome
  keys  `   1   2   3   4   5   6   7   8   9   0   -   =
  shift ~   !   @   #   $   %   ^   &   *   (   )   _   +
  keys  q   w   e   r   t   y   u   i   o   p   [   ]   \
  shift Q   W   E   R   T   Y   U   I   O   P   {   }   |
  keys  a   s   d   f   g   h   j   k   l   ;   '
  shift A   S   D   F   G   H   J   K   L   :   "
  keys  z   x   c   v   b   n   m   ,   .   /
  shift Z   X   C   V   B   N   M   <   >   ?

layout us-mac ansi English (US, Mac)
  on macos
  keys  `   1   2   3   4   5   6   7   8   9   0   -   =
  shift ~   !   @   #   $   %   ^   &   *   (   )   _   +
  altgr (`) --  --  --  --  --  --  --  --  --  --  --  --
  keys  q   w   e   r   t   y   u   i   o   p   [   ]   \
  shift Q   W   E   R   T   Y   U   I   O   P   {   }   |
  altgr --  --  (´) --  --  --  (¨) (ˆ) --  --  --  --  --
  keys  a   s   d   f   g   h   j   k   l   ;   '
  shift A   S   D   F   G   H   J   K   L   :   "
  keys  z   x   c   v   b   n   m   ,   .   /
  shift Z   X   C   V   B   N   M   <   >   ?
  altgr --  --  --  --  --  (˜) --  --  --  --

layout dvorak ansi English (Dvorak)
  on windows gnome
  keys  `   1   2   3   4   5   6   7   8   9   0   [   ]
  shift ~   !   @   #   $   %   ^   &   *   (   )   {   }
  keys  '   ,   .   p   y   f   g   c   r   l   /   =   \
  shift "   <   >   P   Y   F   G   C   R   L   ?   +   |
  keys  a   o   e   u   i   d   h   t   n   s   -
  shift A   O   E   U   I   D   H   T   N   S   _
  keys  ;   q   j   k   x   b   m   w   v   z
  shift :   Q   J   K   X   B   M   W   V   Z

layout dvorak-mac ansi English (Dvorak, Mac)
  on macos
  keys  `   1   2   3   4   5   6   7   8   9   0   [   ]
  shift ~   !   @   #   $   %   ^   &   *   (   )   {   }
  altgr (`) --  --  --  --  --  --  --  --  --  --  --  --
  keys  '   ,   .   p   y   f   g   c   r   l   /   =   \
  shift "   <   >   P   Y   F   G   C   R   L   ?   +   |
  keys  a   o   e   u   i   d   h   t   n   s   -
  shift A   O   E   U   I   D   H   T   N   S   _
  altgr --  --  (´) (¨) (ˆ) --  --  --  (˜) --  --
  keys  ;   q   j   k   x   b   m   w   v   z
  shift :   Q   J   K   X   B   M   W   V   Z

layout de iso German
  on windows gnome
  keys  (^) 1   2   3   4   5   6   7   8   9   0   ß   (´)
  shift °   !   "   §   $   %   &   /   (   )   =   ?   (`)
  altgr --  --  ²   ³   --  --  --  {   [   ]   }   \   --
  keys  q   w   e   r   t   z   u   i   o   p   ü   +
  shift Q   W   E   R   T   Z   U   I   O   P   Ü   *
  altgr @   --  €   --  --  --  --  --  --  --  --  ~
  keys  a   s   d   f   g   h   j   k   l   ö   ä   #
  shift A   S   D   F   G   H   J   K   L   Ö   Ä   '
  keys  <   y   x   c   v   b   n   m   ,   .   -
  shift >   Y   X   C   V   B   N   M   ;   :   _
  altgr |   --  --  --  --  --  --  µ   --  --  --
  call  Ctrl       Strg
  call  Shift      Umschalt
  call  Space      Leertaste
  call  Enter      Eingabe
  call  Backspace  Rücktaste
  call  Insert     Einfg
  call  Delete     Entf
  call  Home       Pos1
  call  End        Ende
  call  PageUp     Bild↑
  call  PageDown   Bild↓
  call  ArrowUp    Oben
  call  ArrowDown  Unten
  call  ArrowLeft  Links
  call  ArrowRight Rechts

layout de-mac iso German (Mac)
  on macos
  keys  (^) 1   2   3   4   5   6   7   8   9   0   ß   (´)
  shift °   !   "   §   $   %   &   /   (   )   =   ?   (`)
  altgr --  --  --  --  --  [   ]   |   {   }   --  --  --
  keys  q   w   e   r   t   z   u   i   o   p   ü   +
  shift Q   W   E   R   T   Z   U   I   O   P   Ü   *
  altgr --  --  €   --  --  --  (¨) --  --  --  --  --
  keys  a   s   d   f   g   h   j   k   l   ö   ä   #
  shift A   S   D   F   G   H   J   K   L   Ö   Ä   '
  altgr --  --  --  --  --  --  --  --  @   --  --  --
  keys  <   y   x   c   v   b   n   m   ,   .   -
  shift >   Y   X   C   V   B   N   M   ;   :   _
  altgr --  --  --  --  --  --  (~) --  --  --  --
  call  Space      Leertaste
  call  Home       Pos1
  call  End        Ende
  call  PageUp     Bild↑
  call  PageDown   Bild↓
  call  ArrowUp    Oben
  call  ArrowDown  Unten
  call  ArrowLeft  Links
  call  ArrowRight Rechts

layout fr iso French (AZERTY)
  on windows gnome
  keys  ²   &   é   "   '   (   -   è   _   ç   à   )   =
  shift --  1   2   3   4   5   6   7   8   9   0   °   +
  altgr --  --  (~) #   {   [   |   (`) \   ^   @   ]   }
  keys  a   z   e   r   t   y   u   i   o   p   (^) $
  shift A   Z   E   R   T   Y   U   I   O   P   (¨) £
  altgr --  --  €   --  --  --  --  --  --  --  --  ¤
  keys  q   s   d   f   g   h   j   k   l   m   ù   *
  shift Q   S   D   F   G   H   J   K   L   M   %   µ
  keys  <   w   x   c   v   b   n   ,   ;   :   !
  shift >   W   X   C   V   B   N   ?   .   /   §
  call  Shift      Maj
  call  Escape     Échap
  call  Space      Espace
  call  Enter      Entrée
  call  Backspace  Retour
  call  Insert     Inser
  call  Delete     Suppr
  call  Home       Début
  call  End        Fin
  call  PageUp     PgPréc
  call  PageDown   PgSuiv
  call  ArrowUp    Haut
  call  ArrowDown  Bas
  call  ArrowLeft  Gauche
  call  ArrowRight Droite

layout ru ansi Russian
  on windows gnome
  keys  ё   1   2   3   4   5   6   7   8   9   0   -   =
  shift Ё   !   "   №   ;   %   :   ?   *   (   )   _   +
  keys  й   ц   у   к   е   н   г   ш   щ   з   х   ъ   \
  shift Й   Ц   У   К   Е   Н   Г   Ш   Щ   З   Х   Ъ   /
  keys  ф   ы   в   а   п   р   о   л   д   ж   э
  shift Ф   Ы   В   А   П   Р   О   Л   Д   Ж   Э
  keys  я   ч   с   м   и   т   ь   б   ю   .
  shift Я   Ч   С   М   И   Т   Ь   Б   Ю   ,
