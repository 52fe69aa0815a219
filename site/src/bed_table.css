/* The look only spaces the sections that are directly in the page, and this may be in a tab. */
.beds { margin-top: 2.5rem }

/* A well's name is in six of the columns, and may be long. */
hgroup, .beds :global(:is(th, th *, td.wrap)) { white-space: normal; overflow-wrap: anywhere }
