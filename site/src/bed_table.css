/* The look only spaces the sections that are directly in the page, and this may be in a tab. */
.beds { margin-top: 2.5rem }
