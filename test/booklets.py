"""Reads a booklet's pages for the scripts beside this file."""
import re
import xml.etree.ElementTree as tree


def page_sources(html):
    return re.findall(r'<section class="page">(.*?)</section>', html, re.S)


def pages(html):
    """Maps each page's number to its picture."""
    return dict(enumerate(map(tree.fromstring, page_sources(html)), 1))
