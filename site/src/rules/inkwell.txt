English           | Deutsch              | Français             | Русский            | Uses
&File             | &Datei               | &Fichier             | &Файл
  &New            | &Neu                 | &Nouveau             | &Создать           | 900
  &Open…          | Ö&ffnen…             | &Ouvrir…             | &Открыть…          | 1400
  ---
  &Save           | &Speichern           | &Enregistrer         | Со&хранить         | 5200
  Save &As…       | Speichern &unter…    | Enregistrer &sous…   | Сохранить &как…    | 600
  Share…          | Senden…              | Envoyer…             | Отправить…         | 750
  &Export         | &Exportieren         | E&xporter            | &Экспорт
    &Picture…     | &Bild…               | &Image…              | &Рисунок…          | 820
    &Drawing…     | &Zeichnung…          | &Dessin…             | &Чертёж…           | 310
    Document…     | Dokument…            | Document…            | Документ…          | 140
  ---
  &Print…         | &Drucken…            | &Imprimer…           | &Печать…           | 120
  &Quit           | &Beenden             | &Quitter             | &Выход             | 480
&Edit             | &Bearbeiten          | É&dition             | &Правка
  &Undo           | &Rückgängig          | &Annuler             | &Отменить          | 8100
  &Redo           | &Wiederholen         | &Rétablir            | &Повторить         | 1900
  ---
  Cu&t            | &Ausschneiden        | Co&uper              | &Вырезать          | 1500
  &Copy           | &Kopieren            | &Copier              | &Копировать        | 3600
  &Paste          | &Einfügen            | C&oller              | Вст&авить          | 3900
  ---
  &Smooth         | &Glätten             | &Lisser              | &Сгладить          | 430
  &Spelling…      | Recht&schreibung…    | Or&thographe…        | Ор&фография…       | 90
  Sharpen         | Schärfen             | Accentuer            | Резкость           | 260
&View             | &Ansicht             | &Affichage           | &Вид
  Zoom &In        | Ver&größern          | &Agrandir            | &Увеличить         | 2700
  Zoom &Out       | Ver&kleinern         | &Réduire             | У&меньшить         | 2500
  &Actual Size    | &Originalgröße       | &Taille réelle       | &Исходный размер   | 640
  ---
  Show &Grid      | &Raster einblenden   | Afficher la &grille  | Показать &сетку    | 210
  Hide &Grid      | &Raster ausblenden   | Masquer la &grille   | Скрыть &сетку      | 200
  &Rulers         | &Lineale             | Règ&les              | &Линейки           | 70
  &Full Screen    | &Vollbild            | &Plein écran         | &Во весь экран     | 330
&Tools            | &Werkzeuge           | &Outils              | &Инструменты
  &Pen            | &Feder               | &Plume               | &Перо              | 4400
  Pen&cil         | &Bleistift           | &Crayon              | &Карандаш          | 2100
  &Line           | &Linie               | &Ligne               | &Линия             | 1300
  Spli&ne         | &Kurve               | C&ourbe              | К&ривая            | 240
  &Ellipse        | &Ellipse             | &Ellipse             | &Эллипс            | 880
  ---
  Lass&o          | L&asso               | L&asso               | Л&ассо             | 1150
  &Slice          | &Messer              | &Trancher            | &Нож               | 280
  Clone           | Klonen               | Dupliquer            | Штамп              | 520
  ---
  P&an            | &Hand                | &Main                | Р&ука              | 1700
  Lens            | Lupe                 | Loupe                | Лупа               | 160
