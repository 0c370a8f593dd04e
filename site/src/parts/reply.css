.reply { display: contents }
p { width: 100%; max-width: none; margin: 0; scroll-margin-block: 0.75rem }
